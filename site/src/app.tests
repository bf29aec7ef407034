import test_tabs { BrowserTab, css, open_tab, wait }
import ./helpers { drag, open_harbor }

with test_tabs

// How light the water is at a place, in cells.
fn brightness(tab: BrowserTab, x: F64, y: F64) -> Int {
  scale = tab.bounding_box(css("canvas")).width / 160.0
  tab.color_at(css("canvas"), x * scale, y * scale).g
}

test "a drag raises a crest in front of the paddle, and hovering doesn't" {
  tab = open_harbor()
  tab.point_at(css("#harbor"), 60.0, 70.0)
  wait(100ms)
  tab.point_at(css("#harbor"), 60.0, 50.0)
  wait(500ms)
  expect 60 < brightness(tab, 60.0, 50.0) < 72
  drag(tab, (60.0, 68.0), (60.0, 50.0), 8)
  expect brightness(tab, 60.0, 50.0) > 120
  expect 60 < brightness(tab, 140.0, 50.0) < 72
}
