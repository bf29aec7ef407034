import ./chart { Chart }
import ./helpers { anywhere }
import ./paddle { Manner }
import ./pieces { Piece }

const harbor = [Piece { kind: :sandbank, x: 80, y: 50 }, Piece { kind: :reef, x: 50, y: 60 }]

fn replayed(gesture: Gesture, take organ: Organ, ticks: Size) -> Organ {
  var water = organ, ghost = Ghost(gesture, anywhere)
  for _ in 0..ticks {
    _ = ghost.tick(gesture, edit water)
    water.tick()
  }

  water
}

fn is_same_water(a: Organ, b: Organ) -> Bool {
  a.sea.level == b.sea.level and a.sea.east == b.sea.east and a.sea.south == b.sea.south
}

type Pace = Int where 1 <= it <= 6
type Pause = Int where 0 <= it <= 30

// The hand took `pace` ticks to get to a place, and is next heard from after `pause` more.
data Move { x: u8, y: u8, pace: Pace, pause: Pause }
type Drag = List<Move> where 1 <= it.size <= 5

test "a ghost makes the very wave that any drag made, even one that began in mid-stroke" (
  drag: Drag,
  lead_in: Pause,
  manner: Manner,
) {
  set_time_limit(120s)
  var organ = Organ.calm(Chart(harbor)), paddle = Paddle(anywhere)
  paddle.stroke(Point { x: 80.0, y: 60.0 }, 30.0, manner)
  for _ in 0..lead_in { paddle.tick(edit organ) }

  before = copy organ
  var gesture: Gesture? = none, ticks = 0
  for move in drag {
    paddle.drag_to(Point { x: F64(move.x), y: F64(move.y) / 2.0 }, move.pace)
    gesture = gesture?.redirected(ticks, paddle) else Gesture.ahead_of(paddle)
    for _ in 0..move.pause {
      paddle.tick(edit organ)
      organ.tick()
      ticks += 1
    }
  }

  while paddle.is_moving() {
    paddle.tick(edit organ)
    organ.tick()
    ticks += 1
  }

  made = gesture else panic("a drag has a move")
  expect made.is_inside(anywhere) and json.try_decode<Gesture>(json.encode(made)) == made
  expect is_same_water(replayed(made, before, ticks), organ)
}

test "a ghost finishes a flick from corner to corner, and stops where a stroke was cut short" {
  var organ = Organ.calm(Chart(harbor)), paddle = Paddle(anywhere)
  paddle.carry_to(Point { x: 0.0, y: 0.0 })
  paddle.drag_to(Point { x: 200.0, y: 200.0 }, 1)
  whole = Gesture.ahead_of(paddle)
  lifted_at = each(0, 3, 40)
  for tick in 0..40 {
    if tick == lifted_at { paddle.carry_to(paddle.position) }
    paddle.tick(edit organ)
    organ.tick()
  }

  expect is_same_water(replayed(whole.cut_short(lifted_at), Organ.calm(Chart(harbor)), 40), organ)
}

test "only the first three seconds of a drag are kept" {
  var paddle = Paddle(anywhere), gesture = Gesture.ahead_of(paddle)
  for tick in 0..300 {
    paddle.drag_to(Point { x: 3.0 + F64(tick) / 2.0, y: 50.0 }, 1)
    gesture = gesture.redirected(tick, paddle)
  }

  expect gesture.hands == List.filled_by(180, tick => Point { x: 3.0 + F64(tick) / 2.0, y: 50.0 })
}
