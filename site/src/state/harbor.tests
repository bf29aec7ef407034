import test_tabs { BrowserTab, becomes_true, css, open_tab, wait }
import ../helpers { Way, book, drag, is_sounding, open_harbor, push, sea_switch, trace_c4, water }

with test_tabs

// Opens the page as most people first see it, and lets the sea play for this long. It has a browser
// of its own, so that it shares neither a book nor reduced motion with `open_harbor`.
fn open_at_sea(time: Duration) -> BrowserTab {
  tab = open_tab("/", browser: "newcomer")
  tab.set_frame_rate(10)
  expect tab.is_checked(sea_switch)
  wait(time)
  tab
}

test "a first push of one cell sounds nothing, and earns none of the sea's chords" {
  set_time_limit(5m)
  (time, turns_off) = each((1s, false), (5s, false), (1s, true))
  tab = open_at_sea(time)
  if turns_off { tab.click(sea_switch) }
  drag(tab, (80.0, 60.0), (80.0, 59.0), 1)
  expect not becomes_true(10s, () => is_sounding(tab))
  expect tab.is_visible("0 of 12")
}

test "a drag of one cell calms the water, however small its steps are" {
  set_time_limit(120s)
  tab = open_at_sea(1s)
  drag(tab, (80.0, 60.0), (80.0, 59.0), 25)
  expect not tab.is_checked(sea_switch) and not becomes_true(4s, () => is_sounding(tab))
}

test "a gentle first push earns the chord that it's aimed at, and no other" {
  set_time_limit(5m)
  (x, chord) = each((53.0, "F"), (35.0, "Dm"))
  tab = open_at_sea(1s)
  drag(tab, (x, 55.0), (x, 35.0), 8)
  wait(10s)
  expect book(tab) == [chord]
}

test "a second push leaves the first one's swell on its way" {
  set_time_limit(120s)
  tab = open_at_sea(1s)
  drag(tab, (53.0, 55.0), (53.0, 35.0), 8)
  wait(500ms)
  drag(tab, (140.0, 85.0), (140.0, 84.0), 1)
  expect book(tab).is_empty()
  wait(10s)
  expect book(tab) == ["F"]
}

test "when the sea is turned off, the swells on their way still sound, and earn nothing" {
  set_time_limit(120s)
  tab = open_at_sea(1s)
  tab.click(sea_switch)
  expect becomes_true(3s, () => tab.texts(css(".pipe.sounding .note")) == ["C4", "E4", "G4"])
  wait(10s)
  expect not is_sounding(tab) and tab.is_visible("0 of 12")
}

// How high the water stands in each pipe.
fn columns(tab: BrowserTab) -> List<Text?> {
  List.filled_by(8, at => tab.attribute(css(".pipe:nth-child({at + 1}) .column"), "height"))
}

// What the pipes do from now until a swell that's still out of sight would have come and gone.
fn watch_pipes(tab: BrowserTab) -> List<List<Text?>> {
  var seen = List<List<Text?>>()
  for _ in 0..10 {
    seen.push(columns(tab))
    wait(800ms)
  }

  seen
}

type SeaState = playing | turned_off | back_after_a_push

test "however and whenever it's made, a push after the sea does just what it does on calm water" {
  set_time_limit(10m)
  (way, sea, time) = each(
    (Way.straight, SeaState.playing, 2200ms),
    (Way.straight, SeaState.back_after_a_push, 300ms),
    (Way.flick, SeaState.playing, 300ms),
    (Way.flick, SeaState.turned_off, 1s),
    (Way.swell_key, SeaState.back_after_a_push, 3s),
    (Way.swell_key, SeaState.turned_off, 4s),
    (Way.chop_key, SeaState.playing, 4s),
    (Way.trace_button, SeaState.playing, 1s),
  )

  calm = open_harbor()
  if way == :trace_button { trace_c4(calm) }
  push(calm, way, across: 18.0)
  (expected, earned) = (watch_pipes(calm), book(calm))
  expect expected.any(heights => heights != expected[0])
  calm.close()

  tab = open_at_sea(0s)
  if way == :trace_button { trace_c4(tab) }
  if sea == :back_after_a_push { drag(tab, (80.0, 62.5), (80.0, 61.5), 1) }
  if sea != :playing { tab.click(sea_switch) }
  wait(time)
  push(tab, way, across: 18.0)
  expect watch_pipes(tab) == expected
  expect book(tab) == earned and not tab.is_checked(sea_switch)
}

test "what isn't a push leaves the sea playing, and its chord sounding" {
  set_time_limit(120s)
  tab = open_at_sea(0s)
  expect becomes_true(4s, () => tab.count(css(".pipe.sounding")) == 3)
  before = columns(tab)
  for deed in ["hover", "press", "tap", "pull at the floats", "aim", "move a piece", "trace"] {
    match deed {
      "hover" => for y in [70.0, 50.0] { tab.point_at(water, 80.0, y) }
      // A browser also reports a move when only the pressure or the buttons have changed.
      "press" => {
        tab.pointer_down()
        tab.point_at(water, 80.0, 50.0)
        tab.pointer_up()
      }
      "tap" => {
        tab.finger_down(water, 80.0, 60.0)
        tab.finger_move(water, 80.0, 60.0)
        tab.finger_up()
      }
      "pull at the floats" => {
        tab.finger_down(water, 80.0, 25.0)
        tab.finger_move(water, 80.0, 10.0)
        tab.finger_up()
      }
      "aim" => for key in ["up", "e"] { tab.press_in(water, key) }
      "move a piece" => tab.drag(css(".reef"), water)
      else => tab.click("Trace C4")
    }

    expect tab.is_checked(sea_switch) and columns(tab) == before
  }

  wait(5s)
  expect tab.is_enabled("Undo") and tab.count(css(".spot")) == 3
  expect tab.is_checked(sea_switch) and tab.is_visible("0 of 12")
}
