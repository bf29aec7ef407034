import test_tabs { BrowserTab, becomes_true, css, wait }
import ../helpers { color_at, drag, middle_of, open_harbor, open_study, strokes }

with test_tabs

const water = css("#harbor")
const sea_switch = "Let the sea play"

fn book(tab: BrowserTab) -> List<Text> { tab.texts(css(".found strong")) }
fn is_recording(tab: BrowserTab) -> Bool { tab.attribute("Record", "aria-pressed") == "true" }
fn ghosts(tab: BrowserTab) -> Int { tab.count(css(".ghost-paddle")) }

test "the loop and the sea stop each other, and only the loop's waves earn chords" {
  set_time_limit(3m)
  tab = open_harbor()
  expect tab.is_disabled("Play")
  tab.click("Record")
  drag(tab, (53.0, 55.0), (53.0, 35.0), 8)
  wait(500ms)
  tab.click(sea_switch)
  expect tab.is_enabled("Play") and not is_recording(tab)
  wait(5s)
  expect book(tab).is_empty()
  tab.click(each("Play", "Record"))
  expect not tab.is_checked(sea_switch) and tab.count(css(".pipe.sounding")) == 0
  wait(500ms)
  expect ghosts(tab) == 1 and middle_of(tab, css(".ghost-paddle")).0.is_near(53.0, 0.1)
  wait(3s)
  expect book(tab) == ["F"]
}

test "Stop takes the ghosts out of the water, and leaves their waves to die away" {
  set_time_limit(120s)
  tab = open_harbor()
  tab.focus(water)
  tab.press("r")
  drag(tab, (53.0, 55.0), (53.0, 35.0), 8)
  wait(500ms)
  for key in ["p", "p"] { tab.press(key) }
  wait(800ms)
  expect ghosts(tab) == 1 and not is_recording(tab)
  tab.click("Stop")
  expect ghosts(tab) == 0
  expect becomes_true(3s, () => book(tab) == ["F"])
}

test "calming the water removes a swell in any place, and leaves the sea playing" {
  set_time_limit(120s)
  tab = open_harbor()
  open_study(tab, 1)
  drag(tab, (89.0, 55.0), (89.0, 35.0), 8)
  wait(500ms)
  tab.press("c")
  expect not becomes_true(3s, () => tab.count(css(".pipe.sounding")) > 0)
  open_study(tab, 0)
  tab.click(sea_switch)
  tab.click("Calm the water")
  expect tab.is_checked(sea_switch)
}

test "a ninth push makes its wave and isn't kept, and nor is more than three seconds of a drag" {
  set_time_limit(5m)
  tab = open_harbor()
  tab.click("Record")
  for _ in 0..8 { drag(tab, (140.0, 85.0), (140.0, 84.0), 1) }
  expect strokes(tab).size == 8 and not tab.has_text(css(".stage"), "full")
  drag(tab, (60.0, 68.0), (60.0, 50.0), 8)
  expect color_at(tab, 60.0, 50.0).g > 120 and strokes(tab).size == 8
  expect tab.texts(css(".caption"))
    == ["The loop is full at eight strokes, so that one wasn't kept."]
  tab.click("Clear the loop")
  expect not tab.has_text(css(".stage"), "full") and not is_recording(tab)

  tab.click("Calm the water")
  tab.click("Record")
  drag(tab, (10.0, 85.0), (150.0, 85.0), 50)
  expect color_at(tab, 144.0, 85.0).g > 100 and ghosts(tab) == 0 and strokes(tab) == ["1 0 s"]

  // The lap began at the first movement, 0.1 s into the drag.
  wait(6s)
  expect middle_of(tab, css(".ghost-paddle")).0.is_near(88.0, 4.0)
  wait(200ms)
  expect ghosts(tab) == 0
}
