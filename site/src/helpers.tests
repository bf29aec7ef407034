import json
import test_tabs { BrowserTab, TestColor, css, open_blank_tab, wait }
import ./rules/pieces { Piece }

// The harbor's picture. The name `harbor` is taken, by the module.
pub const water = css("#harbor")
pub const sea_switch = "Let the sea play"

// Opens the page on calm water, as it is for someone who has asked for less motion. Ten frames a
// second is the fewest at which the water keeps time, and the quickest to test.
pub fn open_harbor() -> BrowserTab {
  tab = open_blank_tab()
  tab.set_reduced_motion(true)
  tab.visit("/")
  tab.set_frame_rate(10)
  tab
}

// Number 0 is the open harbor.
pub fn open_study(tab: BrowserTab, number: Int) {
  tab.click(css("[role=tab]:nth-child({number + 1})"))
}

// Drags across the harbor in a straight line, a frame at a time. Places are in cells.
pub fn drag(tab: BrowserTab, from: (F64, F64), to: (F64, F64), frames: Int) {
  tab.point_at(water, from.0, from.1)
  tab.pointer_down()
  for frame in 1..=frames {
    wait(100ms)
    share = F64(frame) / F64(frames)
    tab.point_at(water, from.0 + (to.0 - from.0) * share, from.1 + (to.1 - from.1) * share)
  }

  tab.pointer_up()
}

pub fn click_at(tab: BrowserTab, x: F64, y: F64) {
  tab.point_at(water, x, y)
  tab.pointer_down()
  tab.pointer_up()
}

// Selects C4, and waits until its trace has finished.
pub fn trace_c4(tab: BrowserTab) {
  tab.click("Trace C4")
  wait(2500ms)
}

pub type Way = straight | slant | curve | flick | swell_key | chop_key | trace_button

// Returns how long that took, from the first movement. A drag goes toward C4, or `across` cells to
// the right of it, and a key pushes wherever the paddle is. The button needs a finished trace.
pub fn push(tab: BrowserTab, way: Way, across: F64 = 0.0) -> ignorable Duration {
  match way {
    :straight => {
      drag(tab, (71.0 + across, 55.0), (71.0 + across, 35.0), 8)
      return 700ms
    }
    :slant => {
      drag(tab, (50.0 + across, 60.0), (70.0 + across, 38.0), 10)
      return 900ms
    }
    :curve => {
      tab.point_at(water, 60.0 + across, 62.0)
      tab.pointer_down()
      for (x, y) in [
        (60.0, 58.5), (60.7, 55.0), (62.0, 51.0), (64.2, 47.5), (67.0, 45.0), (71.0, 42.0),
      ] {
        tab.point_at(water, x + across, y)
        wait(if x == 62.0 { 600ms } else { 100ms })
      }

      tab.pointer_up()
      return 1100ms
    }
    :flick => {
      tab.finger_down(water, 71.0 + across, 52.0)
      tab.finger_move(water, 71.0 + across, 31.0)
      tab.finger_up()
    }
    :swell_key => tab.press_in(water, "space")
    :chop_key => tab.press_in(water, "f")
    :trace_button => tab.click(css(".spots button:first-child"))
  }

  0s
}

// Where something is drawn in the harbor, and how far it's turned.
pub fn placing(tab: BrowserTab, selector: Str) -> Text? {
  tab.attribute(css(selector), "transform")
}

pub fn reef(tab: BrowserTab) -> Text? { placing(tab, ".piece.reef") }
pub fn book(tab: BrowserTab) -> List<Text> { tab.texts(css(".found strong")) }
pub fn ghosts(tab: BrowserTab) -> Int { tab.count(css(".ghost-paddle")) }
pub fn is_sounding(tab: BrowserTab) -> Bool { tab.count(css(".pipe.sounding")) > 0 }
pub fn is_recording(tab: BrowserTab) -> Bool { tab.attribute("Record", "aria-pressed") == "true" }

// The color of the water at a place, in cells.
pub fn color_at(tab: BrowserTab, x: F64, y: F64) -> TestColor {
  scale = tab.bounding_box(css("canvas")).width / 160.0
  tab.color_at(css("canvas"), x * scale, y * scale)
}

// Where the middle of something is drawn in the harbor, in cells.
pub fn middle_of(tab: BrowserTab, target: Str) -> (F64, F64) {
  (box, harbor) = (tab.bounding_box(target), tab.bounding_box(water))
  scale = 160.0 / harbor.width
  ((box.x + box.width / 2.0 - harbor.x) * scale, (box.y + box.height / 2.0 - harbor.y) * scale)
}

// Records a swell for F, and one for C 4.2 s later. The playhead is then at 4.9 s.
pub fn record_f_and_c(tab: BrowserTab) {
  tab.click("Record")
  wait(2s)
  drag(tab, (53.0, 55.0), (53.0, 35.0), 8)
  wait(3400ms)
  drag(tab, (89.0, 55.0), (89.0, 35.0), 8)
  tab.click("Record")
}

// Records a swell for A minor at 0 s, and stops once the paddle is at rest.
pub fn record_a_minor(tab: BrowserTab) {
  tab.click("Record")
  drag(tab, (71.0, 55.0), (71.0, 35.0), 8)
  wait(500ms)
  tab.click("Stop")
}

// Each stroke's number and time, as the strip shows them.
pub fn strokes(tab: BrowserTab) -> List<Text> { tab.texts(css(".strokes button")) }

// The times, in seconds, at which the strip names a chord.
pub fn chord_times(tab: BrowserTab, symbol: Str) -> List<F64> {
  tab.texts(css(".names li")).filter_map(name => {
    (try (try name.strip_prefix("{symbol} at ")).strip_suffix(" s")).to_float()
  })
}

// How far along the strip the middle of something is drawn, from 0 to 1.
pub fn share_of_lap(tab: BrowserTab, selector: Str) -> F64 {
  (box, lanes) = (tab.bounding_box(css(selector)), tab.bounding_box(css(".lanes")))
  (box.x + box.width / 2.0 - lanes.x) / lanes.width
}

// Where the selected stroke's path begins and ends, in cells.
pub fn path_ends(tab: BrowserTab) -> Text {
  path = tab.attribute(css(".stroke-path .outline"), "d") else panic("a stroke is selected")
  places = path[2..].utf8_lossy().split_text(" L ")
  "{places[0]} to {places[places.size - 1]}"
}

// The open harbor's loop, as the browser has it.
pub fn stored_loop_text(tab: BrowserTab) -> Text? { tab.stored(:local, "loop/open_harbor") }

pub fn pieces_text(pieces: [Piece]) -> Text { `{"pieces":` + json.encode(pieces.list()) + "}" }

// Stores these as the open harbor's pieces, as another tab would.
pub fn lay(tab: BrowserTab, pieces: [Piece]) { tab.store(:local, "harbor", pieces_text(pieces)) }
