import test_tabs { BrowserTab, css, wait }
import ../helpers {
  book, chord_times, drag, middle_of, open_harbor, record_f_and_c, share_of_lap, strokes,
}

with test_tabs

type Moments = List<Part> where it.size <= 8

test "no stroke's button covers another, or leaves the strip" (moments: Moments) {
  middles = spread(moments).sorted()
  expect middles.all(middle => 48 <= middle <= 912)
  for at in 1..middles.size { expect middles[at] - middles[at - 1] >= 96 }
}

expect spread([480, 0, 480, 959]) == [480, 48, 576, 912]
expect raised([0, 20, 40, 300, 320, 600]) == [false, true, false, false, true, false]

// The names that are level with a bar that runs through this time, from the bottom up.
fn notes_at(tab: BrowserTab, seconds: F64) -> Text {
  lanes = tab.bounding_box(css(".lanes"))
  x = lanes.x + lanes.width * seconds / 8.0
  (names, rows) = (tab.texts(css(".notes li")), tab.bounding_boxes(css(".notes li")))
  bars = tab.bounding_boxes(css(".lanes rect")).filter(bar => bar.x <= x <= bar.x + bar.width)
  bars
    .filter_map(bar => names[try rows.find_where(row => row.y <= bar.y < row.y + row.height)])
    .join(" ")
}

test "the strip shows two strokes, the playhead, and the F and C that they play" {
  set_time_limit(3m)
  tab = open_harbor()
  expect tab.is_visible("Press Record, and your pushes will repeat.")
  record_f_and_c(tab)
  wait(3s)
  expect strokes(tab) == ["1 0 s", "2 4.2 s"] and book(tab) == ["F", "C"]
  expect share_of_lap(tab, ".playhead").is_near(7.9 / 8.0, 0.003)
  expect share_of_lap(tab, ".strokes path:nth-child(2)").is_near(4.2 / 8.0, 0.003)
  expect chord_times(tab, "F")[0].is_near(2.5, 0.2) and chord_times(tab, "C")[0].is_near(6.7, 0.2)
  expect share_of_lap(tab, ".names li:first-child").is_near(2.5 / 8.0, 0.025)

  expect notes_at(tab, 2.5) == "F3 A3 C4" and notes_at(tab, 6.7) == "C4 E4 G4"
  expect notes_at(tab, 1.0) == "" and notes_at(tab, 6.0) == ""

  // Stop leaves the lap on show, and Play wipes it.
  tab.click("Stop")
  expect tab.count(css(".playhead")) == 0 and tab.count(css(".names li")) == 2
  tab.click("Play")
  expect tab.count(css(".names li, .lanes rect")) == 0
}

test "selecting a stroke shows its path on the water, until it's let go" {
  tab = open_harbor()
  tab.click("Record")
  expect tab.is_visible("Waiting for your first push, which starts the loop.")
  drag(tab, (53.0, 55.0), (73.0, 35.0), 2)
  expect tab.count(css(".stroke-path")) == 0
  tab.click("Stroke 1, at 0 s")
  (start, middle) =
    (middle_of(tab, css(".stroke-path circle")), middle_of(tab, css(".stroke-path .outline")))
  expect start.0.is_near(53.0, 0.1) and start.1.is_near(55.0, 0.1)
  expect middle.0.is_near(63.0, 0.1) and middle.1.is_near(45.0, 0.1)
  if each(true, false) { tab.press("escape") } else { tab.click("Stroke 1, at 0 s") }
  expect tab.count(css(".stroke-path")) == 0
}
