// Picks the best few strokes out of a finished trace. The trace proposes them, and then each is
// tried on calm water, so what's reported is what a push really does.
import ./chart { Chart }
import ./grid
import ./organ { Organ }
import ./paddle { Manner, Mooring, Paddle, is_clear, stroke_length }
import ./pipes { Pipe }
import ./point { Point }
import ./trace { Trace, ticks_to_trace }

const most_trials = 6
const most_spots = 3

// Strokes that are closer than this many cells are really the same one.
const least_gap = 15.0

pub data Stroke { middle: Point, degrees: F64 }

pub fn Stroke.start(self) -> Point { @middle - Point.toward(@degrees) * (stroke_length / 2.0) }
pub fn Stroke.end(self) -> Point { @middle + Point.toward(@degrees) * (stroke_length / 2.0) }

// `percent` is the fastest rise that the stroke makes in the pipe, where 100 is its threshold.
pub data Spot { stroke: Stroke, percent: Int }

// The best comes first.
pub fn best(trace: Trace, mooring: Mooring) -> List<Spot> {
  var spots = shortlist(trace, mooring).map(stroke => {
    Spot { stroke, percent: try_out(trace.sea.chart, mooring, stroke, trace.manner, trace.pipe) }
  })

  spots.sort_by(spot => -spot.percent)
  spots.truncate(most_spots)
  spots
}

fn try_out(chart: Chart, mooring: Mooring, stroke: Stroke, manner: Manner, pipe: Pipe) -> Int {
  var organ = Organ.calm(chart), paddle = Paddle(mooring), fastest = 0.0
  paddle.stroke(stroke.end(), stroke.degrees, manner)
  for _ in 0..ticks_to_trace {
    paddle.tick(edit organ)
    organ.tick()
    fastest = max(fastest, organ.column(pipe).rise())
  }

  // Rounding up makes it over 100 just when the pipe sounds.
  (100.0 * fastest / pipe.threshold).ceil().to_int_clamped(0, 10_000)
}

fn shortlist(trace: Trace, mooring: Mooring) -> List<Stroke> {
  var chosen = List<Stroke>()
  for (stroke, _) in candidates(trace, mooring)
      .sorted_by(((_, promised)) => (-promised).ordered_bits()) {
    if chosen.size == most_trials { break }
    if chosen.all(other => (other.middle - stroke.middle).length() >= least_gap) {
      chosen.push(stroke)
    }
  }

  chosen
}

// The strokes that the paddle has room to make, through every other cell, each with its promise.
fn candidates(trace: Trace, mooring: Mooring) -> List<(Stroke, F64)> {
  var found = List<(Stroke, F64)>()
  for row in 1..grid.shown_rows by 2 {
    for column in 1..grid.width by 2 {
      cell = grid.cell_at(column, row)
      if trace.strength[cell] <= 0.0 { continue }
      stroke = Stroke { middle: grid.center_of(cell), degrees: trace.bearing(cell) }
      if has_room(trace, mooring, stroke) { found.push((stroke, promise(trace, stroke))) }
    }
  }

  found
}

fn has_room(trace: Trace, mooring: Mooring, stroke: Stroke) -> Bool {
  mooring.has(stroke.start())
    and mooring.has(stroke.end())
    and is_clear(trace.sea.chart, stroke.start(), stroke.end() - stroke.start())
}

// A stroke sweeps a patch of water, and only gains from the parts that agree with its direction.
fn promise(trace: Trace, stroke: Stroke) -> F64 {
  var total = 0.0
  for ahead in [-6.0, 0.0, 6.0] {
    for aside in [-6.0, 0.0, 6.0] {
      offset = Point { x: aside, y: -ahead }.turned(stroke.degrees)
      if not is_clear(trace.sea.chart, stroke.middle, offset) { continue }
      cell = grid.cell_under(stroke.middle + offset)
      total += trace.strength[cell] * (trace.bearing(cell) - stroke.degrees).to_radians().cos()
    }
  }

  total
}
