// Sets the trace beside a plain search, which makes real strokes everywhere inside the floats.
import ./organ { Organ }
import ./paddle { Manner, Paddle, Stroke }
import ./pieces { Piece }
import ./pipes { Pipe }
import ./places { Place }
import ./sight { is_clear }
import ./spots

// A stroke, and the fastest rise that it makes in each pipe, where 100 is that pipe's threshold.
data Trial { stroke: Stroke, percents: List<F64> }

fn trial(chart: Chart, floats: Floats, stroke: Stroke, manner: Manner) -> Trial {
  var organ = Organ.calm(chart), paddle = Paddle(floats), percents = Pipe.all.map(_ => 0.0)
  paddle.stroke(stroke.end(), stroke.degrees, manner)
  for _ in 0..660 {
    paddle.tick(edit organ)
    organ.tick()
    for at, pipe in Pipe.all {
      percents[at] = max(percents[at], 100.0 * organ.column(pipe).rise() / pipe.threshold)
    }
  }

  Trial { stroke, percents }
}

// The best strokes are mostly just inside the floats, so more ways to push are tried there.
fn strokes_all_over(chart: Chart, floats: Floats) -> List<Stroke> {
  (left, right) = (floats.left + 9.5, floats.right - 8.5)
  (front, back) = (floats.top + 9.5, floats.bottom - 9.5)
  gaps = ((right - left) / 17.0).ceil().to_int_clamped(3, 8)
  var strokes = List<Stroke>()
  for at in 0..=gaps {
    x = left + (right - left) * F64(at) / F64(gaps)
    for degrees in [-60.0, -30.0, 0.0, 30.0, 60.0] {
      strokes.push(Stroke { middle: Point { x, y: front }, degrees })
    }

    for y in [(front + back) / 2.0, back] {
      strokes.push(Stroke { middle: Point { x, y }, degrees: 0.0 })
    }
  }

  strokes.filter(
    it => is_clear(chart.reached, grid.cell_under(it.start()), grid.cell_under(it.end()))
  )
}

// Takes each two trials that go the way the light points, where it says that one is at least 1.3
// times as strong, and says whether that one really does better.
fn rankings(light: Light, trials: [Trial], pipe: Pipe) -> List<Bool> {
  along = trials.filter_map(it => {
    cell = grid.cell_under(it.stroke.middle)
    is_along = Point.toward(light.bearing[cell]).dot(Point.toward(it.stroke.degrees)) > 0.95
    if is_along { some((light.brightness[cell], it.percents[Int(pipe)])) } else { none }
  })

  // Brightness is the cube of strength.
  along.flat_map(one => along.filter(other => one.0 > 2.2 * other.0).map(other => one.1 > other.1))
}

fn compare_with_search(pieces: [Piece], floats: Floats, manner: Manner) {
  chart = Chart(pieces)
  trials = strokes_all_over(chart, floats).map(it => trial(chart, floats, it, manner))
  expect trials.size >= 28

  var shares = List<F64>(), ranked = List<Bool>()
  for at, pipe in Pipe.all {
    var trace = Trace(chart, pipe, manner)
    trace.advance(1000)
    light = Light(trace, floats)
    first = spots.best(pieces, light, floats, pipe, manner)[0]
    real = trial(chart, floats, first.stroke, manner).percents[at]
    expect F64(first.percent) == real.ceil()

    rival = trials.map(it => it.percents[at]).max() else panic("there are trials")
    shares.push(real / rival)
    ranked.extend(rankings(light, trials, pipe))
  }

  // The light has one direction for each place, so it can miss a stroke that takes another path.
  // It does for D3 through the gap, and for chop to B4 off the mirror.
  expect shares.all(share => share >= 0.6) and shares.count(share => share < 0.75) <= 1
  expect shares.sum() / F64(shares.size) >= 0.95
  expect ranked.size >= 8 and 5 * ranked.count(is_right => is_right) >= 4 * ranked.size
}

fn compare_in_open_harbor(pieces: [Piece], manner: Manner) {
  compare_with_search(pieces, Place.open_harbor.setting().floats, manner)
}

// The pieces are where the study's hint puts them.
fn compare_in_study(study: Place, manner: Manner) {
  setting = study.setting()
  hint = setting.hint else panic("a study has a hint")
  pieces = setting.pieces.filter(it => not it.kind.is_movable()) + hint.pieces
  compare_with_search(pieces, setting.floats, manner)
}

// Each harbor has a test of its own, so that they run side by side.
test "the trace keeps up with a search in the first harbor" {
  set_time_limit(10m)
  compare_in_open_harbor(Place.open_harbor.setting().pieces, each(Manner.all))
}

test "the trace keeps up with a search behind a crescent" {
  set_time_limit(10m)
  compare_in_open_harbor([Piece { kind: :crescent, x: 84, y: 28 }], each(Manner.all))
}

test "the trace keeps up with a search through a gap at one end" {
  set_time_limit(10m)
  compare_in_open_harbor([30, 85].map(x => Piece { kind: :breakwater, x, y: 25 }), each(Manner.all))
}

test "the trace keeps up with a search off a mirror" {
  set_time_limit(10m)
  compare_in_study(:bank_shot, each(Manner.all))
}

test "the trace keeps up with a search through a lens" {
  set_time_limit(10m)
  compare_in_study(:burning_glass, each(Manner.all))
}

test "the trace keeps up with a search around a breakwater" {
  set_time_limit(10m)
  compare_in_study(:octave, each(Manner.all))
}
