import test_tabs { BrowserTab, becomes_true, css, wait }
import ../helpers { color_at, drag, middle_of, open_harbor, open_study, placing, trace_c4 }
import ../rules/paddle { Floats }
import ../rules/pieces { Piece }

with test_tabs

fn finding(tab: BrowserTab) -> Text { tab.texts(css(".trace p")).join("") }

fn spots_for_c4() -> List<Spot> {
  pieces = [Piece { kind: :reef, x: 28, y: 54, turn: 55 }, Piece { kind: :sandbank, x: 124, y: 54 }]
  usual_floats = Floats { left: 3.0, top: 30.0, right: 157.0, bottom: 93.0 }
  var trace = Trace(Chart(pieces), :c4, :swell)
  trace.advance(1000)
  spots.best(pieces, Light(trace, usual_floats), usual_floats, :c4, :swell)
}

// Each chevron is three points, with its tip in the middle.
fn chevrons_point_at_wall(tab: BrowserTab) -> Bool {
  path = tab.attribute(css(".chevrons"), "d") else return false
  chevrons =
    path.split('M').list()[1..].map(it => it.words().list().filter_map(word => word.to_float()))
  chevrons.size > 20 and chevrons.all(it => it[3] < (it[1] + it[5]) / 2.0)
}

test "selecting a pipe lights the water in front of it, and a push from there sounds it" {
  set_time_limit(120s)
  tab = open_harbor()
  tab.click("Trace C4")
  expect finding(tab) == "Tracing a wave backward from C4…"
  wait(2500ms)
  expect finding(tab) == "Push through the light, along an arrow. C4 sounds above 100%."
  expect color_at(tab, 71.0, 33.0).r > 150 and color_at(tab, 150.0, 88.0).r < 50

  // The arrows and their figures are the ones that the rules give for this harbor.
  for at, spot in spots_for_c4() {
    (x, y) = middle_of(tab, css(".spot:nth-child({at + 1} of .spot) circle"))
    expect x.is_near(spot.stroke.middle.x, 0.1) and y.is_near(spot.stroke.middle.y, 0.1)
    turn = placing(tab, ".spot:nth-child({at + 1} of .spot) g")
    expect turn == "rotate({spot.stroke.degrees.to_fixed(0)})"
    expect tab.texts(css(".spots button"))[at] == "Push from {at + 1} {spot.percent}%"
  }

  expect chevrons_point_at_wall(tab)
  tab.click(css(".spots button:first-child"))
  expect becomes_true(3s, () => tab.texts(css(".pipe.sounding .note")).has("C4"))

  tab.click("Trace C4")
  wait(200ms)
  expect tab.count(css(".spot")) == 0 and tab.is_visible("Trace a pipe")
}

test "walling off the traced pipe puts out its light, and opening it traces it again" {
  set_time_limit(120s)
  tab = open_harbor()
  tab.click("Add a boulder")
  trace_c4(tab)
  expect tab.count(css(".spot")) == 3
  drag(tab, (80.0, 45.0), (71.0, 6.0), 1)
  wait(200ms)
  expect finding(tab).starts_with("C4 is unreachable.")
  expect tab.count(css(".spot")) == 0 and color_at(tab, 71.0, 33.0).r < 50
  tab.click("Undo")
  wait(2500ms)
  expect tab.count(css(".spot")) == 3
}

test "choosing another pipe partway through shows only that pipe's spots" {
  set_time_limit(120s)
  tab = open_harbor()
  tab.click("Trace D3")
  wait(1s)
  tab.click("Trace D5")
  tab.click("Chop")
  wait(2500ms)
  expect tab.is_visible("Reaching D5") and tab.count(css(".spot")) == 3
  for place in 1..=3 {
    expect middle_of(tab, css(".spot:nth-child({place} of .spot) circle")).0 > 100.0
  }

  // The push is a flick too, which is over long before a swell would be.
  tab.click(css(".spots button:first-child"))
  expect tab.count(css(".paddle.dipped")) == 1
  wait(400ms)
  expect tab.count(css(".paddle.dipped")) == 0
}

// A flick at 330 degrees from the left end of these floats does just sound B4.
test "when its strokes are too faint, the trace doesn't say that the pipe can't be sounded" {
  set_time_limit(120s)
  tab = open_harbor()
  open_study(tab, 4)
  drag(tab, (34.0, 76.0), (72.0, 55.0), 1)
  drag(tab, (72.0, 44.0), (79.0, 46.6), 1)
  tab.click("Trace B4")
  tab.click("Chop")
  wait(2500ms)
  expect tab.count(css(".spots .weak")) == 3
  expect finding(tab)
    == "These strokes are too faint, though another may do better. B4 sounds above 100%."
}

// How many of the trace's arrows, the hint's arrows and the hint's pieces show.
fn marks(tab: BrowserTab) -> List<Int> {
  [".spot", ".hint", ".hint-piece"].map(selector => tab.count(css(selector)))
}

test "a hint lets go of the trace, a trace leaves the hint, and leaving the study ends both" {
  set_time_limit(120s)
  tab = open_harbor()
  open_study(tab, 4)
  trace_c4(tab)
  expect marks(tab) == [3, 0, 0]
  tab.click("Hint")
  expect marks(tab) == [0, 1, 1] and tab.is_visible("Trace a pipe")
  trace_c4(tab)
  expect marks(tab) == [3, 1, 1]
  for number in [5, 4] { open_study(tab, number) }
  expect marks(tab) == [0, 0, 0] and tab.is_visible("Trace a pipe")
}
