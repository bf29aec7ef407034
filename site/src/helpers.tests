import test_tabs { BrowserTab, TestColor, css, open_blank_tab, wait }

// Opens the page on calm water, as it is for someone who has asked for less motion. Ten frames a
// second is the fewest at which the water keeps time, and the quickest to test.
pub fn open_harbor() -> BrowserTab {
  tab = open_blank_tab()
  tab.set_reduced_motion(true)
  tab.visit("/")
  tab.set_frame_rate(10)
  tab
}

// Number 0 is the open harbor.
pub fn open_study(tab: BrowserTab, number: Int) {
  tab.click(css("[role=tab]:nth-child({number + 1})"))
}

// Drags across the harbor in a straight line, a frame at a time. Places are in cells.
pub fn drag(tab: BrowserTab, from: (F64, F64), to: (F64, F64), frames: Int) {
  tab.point_at(css("#harbor"), from.0, from.1)
  tab.pointer_down()
  for frame in 1..=frames {
    wait(100ms)
    share = F64(frame) / F64(frames)
    tab.point_at(css("#harbor"), from.0 + (to.0 - from.0) * share, from.1 + (to.1 - from.1) * share)
  }

  tab.pointer_up()
}

// The color of the water at a place, in cells.
pub fn color_at(tab: BrowserTab, x: F64, y: F64) -> TestColor {
  scale = tab.bounding_box(css("canvas")).width / 160.0
  tab.color_at(css("canvas"), x * scale, y * scale)
}

// Where the middle of something is drawn in the harbor, in cells.
pub fn middle_of(tab: BrowserTab, target: Str) -> (F64, F64) {
  (box, harbor) = (tab.bounding_box(target), tab.bounding_box(css("#harbor")))
  scale = 160.0 / harbor.width
  ((box.x + box.width / 2.0 - harbor.x) * scale, (box.y + box.height / 2.0 - harbor.y) * scale)
}
