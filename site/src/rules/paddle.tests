import ./chart { Chart }
import ./chords { notes_of }
import ./helpers { anywhere, play_stroke, shaken }
import ./pieces { Piece }
import ./pipes { Pipe }
import ./places { Place }

// Each group of pipes that sounds together for a tenth of a second or more.
fn phrase(end: Point, degrees: F64, manner: Manner) -> List<Text> {
  var heard = List<Text>(), now = "", ticks = 0
  play_stroke([], end, degrees, manner, 190, organ => {
    sounding = notes_of(organ.sounding())
    ticks = if sounding == now { ticks + 1 } else { 1 }
    now = sounding
    if ticks == 6 and now != "" { heard.push(now) }
  })

  heard
}

test "a swell sounds the pipe that it's aimed at, and then a chord around it" {
  expect phrase(Point { x: 71.0, y: 40.0 }, 0.0, :swell)[..2] == ["C4", "A3 C4 E4"]
  expect phrase(Point { x: 125.0, y: 40.0 }, 0.0, :swell)[..2] == ["B4", "G4 B4 D5"]
}

test "chop flutters in one pipe" {
  expect phrase(Point { x: 71.0, y: 30.0 }, 0.0, :chop) == ["C4", "C4"]
}

fn fastest_rise_in_c4(degrees: F64) -> F64 {
  var fastest = 0.0
  play_stroke([], Point { x: 71.0, y: 50.0 }, degrees, :swell, 190, organ => {
    fastest = max(fastest, organ.column(:c4).rise())
  })

  fastest
}

test "a swell goes mostly the way that it's pushed" {
  expect fastest_rise_in_c4(each(90.0, 180.0, 270.0)) < 0.6 * fastest_rise_in_c4(0.0)
}

// Drags straight at the wall at this speed, and counts the crests in front of the paddle's path.
fn crests_after_drag(speed: F64) -> Int {
  var organ = Organ.calm(Chart([]))
  var paddle = Paddle(anywhere)
  var hand = Point { x: 80.0, y: 85.0 }
  paddle.carry_to(hand)
  while hand.y > 45.0 or paddle.is_moving() {
    if hand.y > 45.0 {
      hand.y -= speed
      paddle.drag_to(hand, 1)
    }

    paddle.tick(edit organ)
    organ.tick()
  }

  levels = List.filled_by(90, row => organ.sea.level[grid.cell_at(80, row)])
  var crests = 0
  for row in 1..89 {
    if levels[row] > max(0.15, max(levels[row - 1], levels[row + 1])) { crests += 1 }
  }

  crests
}

test "over the same distance, a gentle drag makes one long swell and a flick makes chop" {
  expect crests_after_drag(0.4) == 1
  expect crests_after_drag(5.0) == 4
}

test "carrying the paddle makes no wave, and it stays inside its floats" {
  var organ = Organ.calm(Chart([]))
  var paddle = Paddle(anywhere)
  paddle.drag_to(Point { x: 20.0, y: 20.0 }, 1)
  paddle.carry_to(Point { x: 500.0, y: -9.0 })
  paddle.tick(edit organ)
  expect paddle.position == Point { x: 158.0, y: 6.0 }
  expect organ.sea.level.all(level => level == 0.0)
}

type Tenths = Int where 0 <= it <= 10

test "anywhere inside the floats, a stroke is whole, goes where it's aimed, and can be repeated" (
  place: Place,
  across: Tenths,
  out: Tenths,
  degrees: pieces.Degrees,
  manner: Manner,
) {
  set_time_limit(120s)
  floats = place.setting().floats
  var organ = Organ.calm(Chart([])), paddle = Paddle(floats), ends = List<Point>()
  paddle.carry_to(Point {
    x: floats.left + (floats.right - floats.left) * F64(across) / 10.0,
    y: floats.top + (floats.bottom - floats.top) * F64(out) / 10.0,
  })

  paddle.aim(F64(degrees))
  for _ in 0..2 {
    paddle.stroke(paddle.position, paddle.heading.degrees(), manner)
    start = paddle.position
    while paddle.is_moving() { paddle.tick(edit organ) }
    expect (paddle.position - start - Point.toward(F64(degrees)) * 18.0).length() < 1e-6
    expect floats.has(start) and floats.has(paddle.position)
    ends.push(paddle.position)
  }

  expect (ends[1] - ends[0]).length() < 1e-6
}

test "a stroke right beside a reef doesn't stir the water behind it" {
  wall = [Piece { kind: :breakwater, x: 80, y: 50 }]

  // In this time, no wave can get around the ends.
  play_stroke(wall, Point { x: 80.0, y: 53.0 }, 0.0, each(Manner.all), 60, organ => {
    expect organ.sea.level[grid.cell_at(80, 46)].abs() < 1e-6
  })
}

test "a stroke doesn't reach between two reefs that touch only at a corner" {
  reefs = [(64, 50), (96, 60)].map(((x, y)) => Piece { kind: :reef, x, y, turn: 18 })
  solid = Chart(reefs).solid
  expect solid[grid.cell_at(79, 54)] and solid[grid.cell_at(80, 55)]
  expect not solid[grid.cell_at(80, 54)] and not solid[grid.cell_at(79, 55)]

  var in_front = 0.0
  play_stroke(reefs, Point { x: 78.5, y: 59.0 }, 18.0, each(Manner.all), 55, organ => {
    expect organ.sea.level[grid.cell_at(80, 52)] == 0.0
    in_front = max(in_front, organ.sea.level[grid.cell_at(79, 56)].abs())
  })

  expect in_front > 0.2
}

test "a pipe whose opening is half covered is sounded through the other half" {
  boulder = Piece { kind: :boulder, x: Pipe.c4.middle() + each(-4, 4), y: 6 }
  var has_sounded = false
  play_stroke([boulder], Point { x: 71.0, y: 30.0 }, 0.0, :swell, 190, organ => {
    if organ.breath(:c4) > 0 { has_sounded = true }
  })

  expect has_sounded
}

test "a paddle in water that's walled off moves nothing" {
  wall = [30, 80, 130].map(x => Piece { kind: :breakwater, x, y: 70 })
  play_stroke(wall, Point { x: 80.0, y: 40.0 }, 0.0, :swell, 60, organ => {
    expect organ.sea.level.all(level => level == 0.0)
  })
}

type Scribble = List<(u8, u8)> where it.size <= 12

test "no scribble makes the water run away" (scribble: Scribble, reef: Piece) {
  var organ = Organ.calm(Chart([reef]))
  var paddle = Paddle(anywhere)
  for (x, y) in scribble {
    paddle.drag_to(Point { x: F64(x), y: F64(y) / 2.0 }, 1)
    for _ in 0..4 {
      paddle.tick(edit organ)
      organ.tick()
    }
  }

  expect organ.sea.level.all(level => level.abs() < 3.0)
}

test "a swell dies away under a sandbank that's shaken four times a second" {
  set_time_limit(120s)
  charts = shaken(Piece { kind: :sandbank, x: 80, y: 30 }, 15).map(moved => Chart([moved]))
  var organ = Organ.calm(charts[0]), paddle = Paddle(anywhere)
  paddle.stroke(Point { x: 80.0, y: 50.0 }, 0.0, :swell)
  for tick in 0..1200 {
    organ.rechart(charts[tick % charts.size])
    paddle.tick(edit organ)
    organ.tick()
    if tick >= 600 { expect organ.sounding().is_empty() }
  }

  expect organ.sea.level.all(level => level.abs() < 0.02)
}

// What a player does over and over, for a few ticks each time.
type Move = drag(u8, u8) | shift(Piece)
type Moves = List<Move> where 2 <= it.size <= 6

test "no gesture that's kept up makes the water run away, or leaves the floats" (moves: Moves) {
  set_time_limit(120s)
  charts = moves.map(move => if move is :shift(piece) { Chart([piece]) } else { Chart([]) })
  var organ = Organ.calm(Chart([])), paddle = Paddle(anywhere)
  for turn in 0..60 {
    match moves[turn % moves.size] {
      :drag(x, y) => paddle.drag_to(Point { x: F64(x), y: F64(y) / 2.0 }, 1)
      :shift(_) => organ.rechart(charts[turn % moves.size])
    }

    for _ in 0..3 {
      paddle.tick(edit organ)
      organ.tick()
      expect anywhere.has(paddle.position)
    }
  }

  expect organ.sea.level.all(level => level.abs() < 3.0)
}
