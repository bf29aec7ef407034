// Picks the best few strokes out of a trace's light. The light proposes them, and then each is
// tried on calm water, so what's reported is what a push really does.
import ./chart { Chart }
import ./grid
import ./light { Light }
import ./organ { Organ }
import ./paddle { Floats, Manner, Paddle, Stroke }
import ./pieces { Piece }
import ./pipes { Pipe }
import ./sight { is_clear }
import ./trace { ticks_to_trace }

const most_trials = 5
const most_spots = 3

// Strokes that are closer than this many cells are really the same one.
const least_gap = 15.0

// `percent` is the fastest rise that the stroke makes in the pipe, where 100 is its threshold.
pub data Spot { stroke: Stroke, percent: Int }

export fn best(
  pieces: [Piece],
  light: Light,
  floats: Floats,
  pipe: Pipe,
  manner: Manner,
) -> List<Spot> {
  claim result.size <= 3
  claim every at in 1..result.size { result[at - 1].percent >= result[at].percent }
  claim every spot in result { has_ends_inside(spot.stroke, floats) }

  chart = Chart(pieces)
  var spots = shortlist(chart, light, floats).map(stroke => {
    Spot { stroke, percent: try_out(chart, floats, stroke, manner, pipe) }
  })

  spots.sort_by(spot => -spot.percent)
  spots.truncate(most_spots)
  spots
}

fn try_out(chart: Chart, floats: Floats, stroke: Stroke, manner: Manner, pipe: Pipe) -> Int {
  var organ = Organ.calm(chart), paddle = Paddle(floats), fastest = 0.0
  paddle.stroke(stroke.end(), stroke.degrees, manner)
  for _ in 0..ticks_to_trace {
    paddle.tick(edit organ)
    organ.tick()
    fastest = max(fastest, organ.column(pipe).rise())
  }

  // Rounding up makes it over 100 just when the pipe sounds.
  (100.0 * fastest / pipe.threshold).ceil().to_int_clamped(0, 10_000)
}

// The most brightly lit strokes that are well apart, and that the paddle has room to make.
fn shortlist(chart: Chart, light: Light, floats: Floats) -> List<Stroke> {
  claim every stroke in result { has_ends_inside(stroke, floats) }

  lit = List.filled_by(grid.cell_count, cell => cell).filter(cell => light.brightness[cell] > 0.0)
  var chosen = List<Stroke>()
  for cell in lit.sorted_by(cell => (-light.brightness[cell]).ordered_bits()) {
    // Only a stroke that has room is ever chosen.
    invariant every stroke in chosen { has_ends_inside(stroke, floats) }

    if chosen.size == most_trials { break }
    stroke = Stroke { middle: grid.center_of(cell), degrees: light.bearing[cell] }
    is_apart = chosen.all(other => (other.middle - stroke.middle).length() >= least_gap)
    if is_apart and has_room(chart, floats, stroke) { chosen.push(stroke) }
  }

  chosen
}

spec fn has_ends_inside(stroke: Stroke, floats: Floats) -> Bool {
  floats.has(stroke.start()) and floats.has(stroke.end())
}

fn has_room(chart: Chart, floats: Floats, stroke: Stroke) -> Bool {
  claim if result { has_ends_inside(stroke, floats) }

  (start, end) = (stroke.start(), stroke.end())
  floats.has(start)
    and floats.has(end)
    and is_clear(chart.reached, grid.cell_under(start), grid.cell_under(end))
}
