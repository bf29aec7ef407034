import test_tabs { BrowserTab, css }
import ../helpers { lay, open_harbor, open_study }
import ../rules/chart { Chart }
import ../rules/grid

with test_tabs

// A line with round ends, in the harbor's cells.
data Band { joints: List<Point>, half_width: F64 }

fn numbers_in(tab: BrowserTab, selector: Str, attribute: Str) -> List<F64> {
  text = tab.attribute(css(selector), attribute) else panic("{selector} has a {attribute}")
  text.replace("(", " ").replace(")", " ").words().list().filter_map(word => word.to_float())
}

// Reads the only piece's stone back from the picture.
fn drawn_stone(tab: BrowserTab) -> Band {
  [x, y, turn] = numbers_in(tab, ".piece", "transform") else panic("it's moved and turned")
  joints = numbers_in(tab, ".bedrock, .footing", "d").chunks(2).map(pair => {
    Point { x, y } + Point { x: pair[0], y: pair[1] }.turned(turn)
  })

  Band { joints, half_width: numbers_in(tab, ".bedrock, .footing", "stroke-width")[0] / 2.0 }
}

fn Band.depth_at(self, place: Point) -> F64 {
  var nearest = F64.infinity()
  for end in 1..@joints.size {
    nearest = min(nearest, place.distance_to_segment(@joints[end - 1], @joints[end]))
  }

  @half_width - nearest
}

test "water is stopped just where stone is drawn, in the inlets and at the edges too" {
  set_time_limit(120s)
  (tab, bare) = (open_harbor(), Chart([]))
  for kind in Kind.all.filter(it => it.is_solid()) {
    for (x, y, turn) in [(80, 50, 0), (35, 6, 90), (70, 6, 200), (2, 94, 45), (158, 40, 305)] {
      piece = Piece { kind, x, y, turn }
      lay(tab, [piece])
      (stone, chart) = (drawn_stone(tab), Chart([piece]))
      for cell in 0..grid.shown_rows * grid.width {
        if bare.solid[cell] { continue }
        inside = stone.depth_at(grid.center_of(cell))

        // The picture's numbers are rounded.
        if inside.abs() > 0.01 { expect chart.solid[cell] == (inside > 0.0) }
      }
    }
  }
}

test "a hint's pieces have the real ones' stones, sand and buoy, and are cut off at the wall" {
  tab = open_harbor()
  open_study(tab, 6)
  tab.click("Hint")
  expect tab.count(css(".hint-piece .stone")) == tab.count(css(".piece .stone"))
  expect tab.count(css(".hint-piece .sand")) == 1 and tab.count(css(".hint-piece .buoy")) == 1
  expect tab.attribute(css(".hint-pieces"), "clip-path") == "url(#water)"
  expect tab.attribute(css("#water rect"), "y") == "4"
}
