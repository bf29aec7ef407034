// What a hand did in one push, tick by tick, and the ghost paddle that does it again.
import json { Json }
import ./organ { Organ }
import ./paddle { Floats, Paddle, Stance }
import ./point { Point }
import ./sea { ticks_a_second }

pub const longest_ticks = 3 * ticks_a_second

// Where the hand is at each tick.
pub type Hands = List<Point> where it.size <= longest_ticks

pub data Gesture { start: Stance, hands: Hands }
pub Gesture is Json

// The push that this paddle is setting out on.
pub fn Gesture.ahead_of(paddle: Paddle) -> Gesture {
  claim result.is_inside(paddle.floats)

  Gesture { start: paddle.stance(), hands: paddle.way_ahead().first_items(longest_ticks).list() }
}

// The hand has moved on, this many ticks into the push. If it had paused, so does the gesture.
pub fn Gesture.redirected(self, ticks: Size, paddle: Paddle) -> Gesture {
  claim if @is_inside(paddle.floats) { result.is_inside(paddle.floats) }

  resting = @hands.last() else @start.position
  so_far = List.filled_by(min(ticks, longest_ticks), tick => @hands.get(tick) else resting)
  Gesture { start: @start, hands: (so_far + paddle.way_ahead()).first_items(longest_ticks).list() }
}

// The paddle was lifted out of the water, this many ticks into the push.
pub fn Gesture.cut_short(self, ticks: Size) -> Gesture {
  Gesture { start: @start, hands: @hands.first_items(ticks).list() }
}

// The same push, this many cells further to the right.
pub fn Gesture.slid(self, cells: F64) -> Gesture {
  Gesture {
    start: Stance { ..@start, position: Point { ..@start.position, x: @start.position.x + cells } },
    hands: @hands.map(hand => Point { ..hand, x: hand.x + cells }),
  }
}

pub fn Gesture.is_inside(self, floats: Floats) -> Bool {
  floats.has(@start.position) and @hands.all(hand => floats.has(hand))
}

pub fn Gesture.path(self) -> List<Point> { [@start.position] + @hands }

// A ghost is a paddle like any other, so it can do nothing to the water that a person can't.
pub type Ghost { pub readonly paddle: Paddle, pub readonly ticks: Size = 0 }

pub fn Ghost.new(gesture: Gesture, floats: Floats) -> Ghost {
  Ghost { paddle: Paddle.in_stance(floats, gesture.start) }
}

// Returns false, and leaves the water alone, once the gesture is over.
pub fn Ghost.tick(edit self, gesture: Gesture, edit organ: Organ) -> Bool {
  claim result == (old @ticks < gesture.hands.size)
  claim if result { @ticks == old @ticks + 1 } else { identical(organ, old organ) }
  claim @paddle.floats == old @paddle.floats

  hand = gesture.hands.get(@ticks) else return false
  @paddle.drag_to(hand, 1)
  @paddle.tick(edit organ)
  @ticks += 1
  true
}
