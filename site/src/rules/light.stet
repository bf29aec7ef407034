// Turns a finished trace into light on the water, which says where to push and which way.
import ./chart { Chart }
import ./grid { Cell, Layer, cell_count, width }
import ./paddle { Floats }
import ./point { Point }
import ./trace { Trace }

// A stroke gathers the water for about this many cells on each side.
const gathering = 6

// A push from where the trace is about this strong will just sound the pipe.
const barely_sounding = 0.22

// `brightness` is from 0 to 1, and `bearing` is the way to push, in degrees.
pub data Light { brightness: Layer<F64>, bearing: Layer<F64> }

// The best place inside the floats is fully lit, unless even that's too weak.
pub fn Light.new(trace: Trace, floats: Floats) -> Light {
  // Stone is never lit, and nor is water that's walled off or that the paddle can't go to.
  claim every cell in 0..cell_count {
    result.brightness[cell] == 0.0
      or (trace.sea.chart.reached[cell] and floats.has(grid.center_of(cell)))
  }

  chart = trace.sea.chart
  east = gather(gather(trace.back_east, chart, 1), chart, width)
  south = gather(gather(trace.back_south, chart, 1), chart, width)
  pushes = List.filled_by(cell_count, cell => Point { x: east[cell], y: south[cell] })

  var best = barely_sounding
  for cell, push in pushes {
    if can_push_at(chart, floats, cell) { best = max(best, push.length()) }
  }

  Light {
    brightness: List.filled_by(cell_count, cell => {
      if can_push_at(chart, floats, cell) { (pushes[cell].length() / best).powi(3) } else { 0.0 }
    }),
    bearing: pushes.map(push => push.degrees()),
  }
}

fn can_push_at(chart: Chart, floats: Floats, cell: Cell) -> Bool {
  chart.reached[cell] and floats.has(grid.center_of(cell))
}

// Averages along rows or columns, and stops at stone, as the paddle's pull does. Pushes that
// disagree cancel out, so a glint that's narrower than the paddle counts for little.
fn gather(values: Layer<F64>, chart: Chart, stride: Int) -> Layer<F64> {
  List.filled_by(cell_count, cell => {
    var total = values[cell]
    for step in [-stride, stride] {
      for away in 1..=gathering {
        if chart.reached.get(cell + step * away) != true { break }
        total += values[cell + step * away]
      }
    }

    total / F64(2 * gathering + 1)
  })
}
