import ./pieces { Piece }

const past_the_buoys = Mooring { left: 3.0, top: 30.0, right: 157.0, bottom: 93.0 }

fn traced(pieces: [Piece], pipe: Pipe, manner: Manner) -> Trace {
  var trace = Trace(Chart(pieces), pipe, manner)
  trace.advance(ticks_to_trace)
  trace
}

// These leave one way to the pipes, through a gap on the right.
const gap_on_the_right: List<Piece> = [
  Piece { kind: :breakwater, x: 30, y: 25 },
  Piece { kind: :breakwater, x: 85, y: 25 },
]

test "in open water, the best spot is the nearest, and faces the pipe" {
  spots = best(traced([], :c4, :swell), past_the_buoys)
  expect spots.size == 3 and spots[0].percent >= spots[1].percent >= spots[2].percent > 100
  stroke = spots[0].stroke
  expect stroke.middle.y < 42.0 and (stroke.middle.x - 71.0).abs() < 12.0
  expect (stroke.degrees - (Point { x: 71.0, y: 3.0 } - stroke.middle).degrees()).abs() < 6.0
}

test "behind a breakwater, the spots are at the gap, and not in front of the pipe" {
  spots = best(traced(gap_on_the_right, :c4, :swell), past_the_buoys)
  expect spots.size == 3 and spots.all(spot => spot.stroke.middle.x > 115.0)
}

test "of two places, a push does better from the one that's lit more brightly" {
  set_time_limit(120s)
  manner = each(Manner.all)
  trace = traced(gap_on_the_right, :g4, manner)
  places = [(40, 60), (90, 45), (100, 80), (130, 75), (140, 42)].map(((column, row)) => {
    cell = grid.cell_at(column, row)
    stroke = Stroke { middle: grid.center_of(cell), degrees: trace.bearing(cell) }
    (trace.strength[cell], try_out(trace.sea.chart, past_the_buoys, stroke, manner, :g4))
  })

  var compared = 0
  for (light, percent) in places {
    for (other_light, other_percent) in places {
      if light < 1.3 * other_light { continue }
      expect percent > other_percent
      compared += 1
    }
  }

  expect compared >= 6
}

test "a pipe that's walled off has no light and no spots" {
  trace = traced([Piece { kind: :crescent, x: 80, y: 14 }], :c4, :swell)
  expect trace.is_finished() and trace.strength.all(strength => strength == 0.0)
  expect best(trace, past_the_buoys).is_empty()
}
