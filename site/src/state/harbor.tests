import test_tabs { BrowserTab, becomes_true, css, open_tab, wait }
import ../helpers { drag }

with test_tabs

const sea_switch = "Let the sea play"

// Opens the page as most people first see it, and lets the sea play for this long.
fn open_at_sea(time: Duration) -> BrowserTab {
  tab = open_tab("/")
  tab.set_frame_rate(10)
  wait(time)
  tab
}

fn book(tab: BrowserTab) -> List<Text> { tab.texts(css(".found strong")) }
fn is_sounding(tab: BrowserTab) -> Bool { tab.count(css(".pipe.sounding")) > 0 }

test "a first push of one cell sounds nothing, and earns none of the sea's chords" {
  set_time_limit(5m)
  (time, turns_off) = each((1s, false), (5s, false), (1s, true))
  tab = open_at_sea(time)
  if turns_off { tab.click(sea_switch) }
  drag(tab, (80.0, 60.0), (80.0, 59.0), 1)
  expect not becomes_true(10s, () => is_sounding(tab))
  expect tab.is_visible("0 of 12")
}

test "a gentle first push earns the chord that it's aimed at, and no other" {
  set_time_limit(5m)
  (x, chord) = each((53.0, "F"), (35.0, "Dm"))
  tab = open_at_sea(1s)
  drag(tab, (x, 55.0), (x, 35.0), 8)
  wait(10s)
  expect book(tab) == [chord]
}

test "a second push leaves the first one's swell on its way" {
  set_time_limit(120s)
  tab = open_at_sea(1s)
  drag(tab, (53.0, 55.0), (53.0, 35.0), 8)
  wait(500ms)
  drag(tab, (140.0, 85.0), (140.0, 84.0), 1)
  expect book(tab).is_empty()
  wait(10s)
  expect book(tab) == ["F"]
}

test "when the sea is turned off, the swells on their way still sound, and earn nothing" {
  set_time_limit(120s)
  tab = open_at_sea(1s)
  tab.click(sea_switch)
  expect becomes_true(3s, () => tab.texts(css(".pipe.sounding .note")) == ["C4", "E4", "G4"])
  wait(10s)
  expect not is_sounding(tab) and tab.is_visible("0 of 12")
}
