import ./helpers { play_stroke }
import ./point { Point }
import ./trace { Trace }

const usual_floats = Floats { left: 3.0, top: 30.0, right: 157.0, bottom: 93.0 }

fn light_for(pieces: [Piece], pipe: Pipe, manner: Manner) -> Light {
  var trace = Trace(Chart(pieces), pipe, manner)
  trace.advance(ticks_to_trace)
  Light(trace, usual_floats)
}

fn swell_spots(pieces: [Piece], pipe: Pipe) -> List<Spot> {
  best(pieces, light_for(pieces, pipe, :swell), usual_floats, pipe, :swell)
}

// These leave one way to the pipes, through a gap on the right.
const gap_on_the_right: List<Piece> = [
  Piece { kind: :breakwater, x: 30, y: 25 },
  Piece { kind: :breakwater, x: 85, y: 25 },
]

test "in open water, the best spot is near, faces the pipe, and does as well as a push straight at it" {
  spots = swell_spots([], :c4)
  expect spots.size == 3 and spots[0].percent >= spots[1].percent >= spots[2].percent > 100
  stroke = spots[0].stroke
  expect stroke.middle.y < 42.0
  expect (stroke.degrees - (Point { x: 71.0, y: 3.0 } - stroke.middle).degrees()).abs() < 6.0
  straight = Stroke { middle: Point { x: 71.0, y: 39.5 }, degrees: 0.0 }
  expect spots[0].percent >= try_out(Chart([]), usual_floats, straight, :swell, :c4) - 3
}

test "a spot's figure is over 100 just when its push sounds the pipe" {
  screen = [Piece { kind: :crescent, x: 84, y: 20 }]
  spots = swell_spots(screen, :e4)
  expect spots.any(spot => spot.percent > 100) and spots.any(spot => spot.percent <= 100)
  for spot in spots {
    var has_sounded = false
    play_stroke(screen, spot.stroke.end(), spot.stroke.degrees, :swell, 800, organ => {
      if organ.breath(:e4) > 0 { has_sounded = true }
    })

    expect has_sounded == (spot.percent > 100)
  }
}

test "behind a breakwater, the spots are at the gap, and not in front of the pipe" {
  spots = swell_spots(gap_on_the_right, :c4)
  expect spots.size == 3 and spots.all(spot => spot.stroke.middle.x > 115.0)
}

test "a push does best from the first spot, and far worse from a dark place" {
  set_time_limit(120s)
  manner = each(Manner.all)
  pieces = each(gap_on_the_right, [
    Piece { kind: :sandbank, x: 124, y: 54 },
    Piece { kind: :crescent, x: 84, y: 28 },
  ])
  light = light_for(pieces, :g4, manner)
  places = [(40, 60), (90, 45), (100, 80), (130, 75), (140, 42), (131, 54)].map(((column, row)) => {
    cell = grid.cell_at(column, row)
    stroke = Stroke { middle: grid.center_of(cell), degrees: light.bearing[cell] }
    (light.brightness[cell], try_out(Chart(pieces), usual_floats, stroke, manner, :g4))
  })

  // The light follows only the strongest of a wave's paths, so it may misjudge two middling places.
  first = best(pieces, light, usual_floats, :g4, manner)[0]
  expect places.all(place => place.1 <= first.percent)

  // An eighth of the brightness stands for half the strength.
  dark =
    places.filter(place => place.0 < light.brightness[grid.cell_under(first.stroke.middle)] / 8.0)
  expect dark.size >= 2 and dark.all(place => 3 * place.1 < 2 * first.percent)
}

test "a pipe that's walled off has no light and no spots" {
  shut_in = [Piece { kind: :crescent, x: 80, y: 14 }]
  expect light_for(shut_in, :c4, :swell).brightness.all(brightness => brightness == 0.0)
  expect swell_spots(shut_in, :c4).is_empty()
}
