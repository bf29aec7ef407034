// A loop of strokes, the edits that can be made to it, and when each of its strokes is due.
import json { Json }
import ./gesture { Gesture }
import ./paddle { Floats }
import ./pipes
import ./point { Point }
import ./sea { ticks_a_second }

pub const most_strokes = 8

pub type Lap = Int where it == 4 or it == 8 or it == 16
pub const laps: List<Lap> = [4, 8, 16]

// A moment is a fraction of the lap, in parts. The longest lap has a tick for each part, so
// changing the lap and changing it back loses nothing.
pub const parts = 16 * ticks_a_second
pub type Part = Int where 0 <= it < parts

const sixteenth = parts / 16

pub data KeptStroke { moment: Part, gesture: Gesture }
pub KeptStroke is Json

// These are in the order that they were recorded.
pub type Strokes = List<KeptStroke> where it.size <= most_strokes

pub data Loop { seconds: Lap = 8, strokes: Strokes = [] }
pub Loop is Json

pub fn Loop.is_empty(self) -> Bool { @strokes.is_empty() }
pub fn Loop.is_full(self) -> Bool { @strokes.size == most_strokes }

pub fn Loop.is_inside(self, floats: Floats) -> Bool {
  @strokes.all(stroke => stroke.gesture.is_inside(floats))
}

// The loop that a place opens with. `stored` is none if it couldn't be read, or broke a limit.
pub fn Loop.restored(stored: Loop?, floats: Floats) -> Loop {
  claim every stroke in result.strokes {
    floats.has(stroke.gesture.start.position)
      and every hand in stroke.gesture.hands { floats.has(hand) }
  }

  claim if stored is some(kept) and kept.is_inside(floats) {
    identical(result, kept)
  } else {
    result.is_empty() and result.seconds == 8
  }

  if stored is some(kept) and kept.is_inside(floats) { kept } else { Loop {} }
}

pub fn Loop.seconds_at(self, moment: Part) -> F64 { F64(moment * @seconds) / F64(parts) }

pub table Loop.parts_a_tick(self) -> Int {
  Loop { seconds: 4, .. } => 4
  Loop { seconds: 8, .. } => 2
  else                    => 1
}

// Each tick covers the parts from the playhead up to this one. Just after the lap has been changed,
// that may be fewer than usual, so that no part is skipped or covered twice.
pub fn Loop.tick_end(self, playhead: Part) -> Int {
  claim playhead < result <= parts

  (playhead / @parts_a_tick() + 1) * @parts_a_tick()
}

pub fn Loop.is_due(self, moment: Part, playhead: Part) -> Bool {
  playhead <= moment < @tick_end(playhead)
}

pub fn Loop.after(self, playhead: Part) -> Part { @tick_end(playhead) % parts }

// Where the playhead is, this many ticks after Play.
spec fn Loop.playhead_at(self, ticks: Int) -> Int { ticks % (60 * @seconds) * (16 / @seconds) }

// However long a loop plays, each stroke is due once a lap, at the tick that its moment falls in.
pub proof fn keeps_time(kept: Loop, ticks: Size, playhead: Part, moment: Part) {
  require playhead == kept.playhead_at(ticks)

  claim kept.playhead_at(0) == 0 and kept.after(playhead) == kept.playhead_at(ticks + 1)
  claim kept.is_due(moment, playhead)
    == (ticks % (60 * kept.seconds) == moment * (60 * kept.seconds) / parts)
}

pub type Nudge = earlier | later

// The previous or next sixteenth of the lap, wrapping round.
pub fn Nudge.applied_to(self, moment: Part) -> Part {
  claim result % sixteenth == 0
  claim 0
    < (if self == :later { result - moment } else { moment - result }).floor_mod(parts)
    <= sixteenth

  match self {
    :earlier => ((moment + parts - 1) / sixteenth * sixteenth) % parts
    :later => ((moment / sixteenth + 1) * sixteenth) % parts
  }
}

// One pipe to the left or the right.
pub type Shift = lower | higher

fn Shift.cells(self) -> F64 {
  F64(if self == :higher { pipes.spacing } else { -pipes.spacing })
}

pub type Edit = nudge(Size, Nudge) | shift(Size, Shift) | remove(Size) | clear | set_lap(Lap)

pub fn Loop.edited(self, change: Edit) -> Loop {
  // Lower and Higher move one stroke, which keeps its number, and change nothing else.
  claim if change is :shift(moved, way) {
    result.seconds == @seconds
      and result.strokes.size == @strokes.size
      and every at, was in @strokes {
        if at == moved {
          is_shifted(result.strokes[at], was, way)
        } else {
          identical(result.strokes[at], was)
        }
      }
  }

  // No other edit changes a stroke's path or its pace.
  claim change is :shift(_, _) or every stroke in result.strokes {
    any was in @strokes { identical(stroke.gesture, was.gesture) }
  }

  claim if change is :nudge(_, _) {
    result.strokes.size == @strokes.size
      and every at, was in @strokes { identical(result.strokes[at].gesture, was.gesture) }
  }

  claim if change is :set_lap(seconds) {
    result.seconds == seconds and identical(result.strokes, @strokes)
  }

  var changed = self
  match change {
    :nudge(at, way) => changed.strokes[at].moment = way.applied_to(@strokes[at].moment)
    :shift(at, way) => changed.strokes[at].gesture = @strokes[at].gesture.slid(way.cells())
    :remove(at) => _ = changed.strokes.remove(at)
    :clear => changed.strokes = []
    :set_lap(seconds) => changed.seconds = seconds
  }

  changed
}

spec fn one_pipe_along(place: Point, way: Shift) -> Point {
  Point { x: place.x + if way == :higher { 18.0 } else { -18.0 }, y: place.y }
}

// At every tick, the hand is one pipe along from where it was at that tick.
spec fn is_shifted(stroke: KeptStroke, was: KeptStroke, way: Shift) -> Bool {
  (now, before) = (stroke.gesture, was.gesture)
  stroke.moment == was.moment
    and identical(now.start.position, one_pipe_along(before.start.position, way))
    and identical(now.start.choppiness, before.start.choppiness)
    and identical(now.start.phase, before.start.phase)
    and now.hands.size == before.hands.size
    and every tick, hand in before.hands { identical(now.hands[tick], one_pipe_along(hand, way)) }
}

// Returns none if the edit would take a stroke past the floats. Squeezing it in would bend it.
pub fn Loop.edited_inside(self, change: Edit, floats: Floats) -> Loop? {
  claim if result is some(fitted) {
    identical(fitted, @edited(change)) and fitted.is_inside(floats)
  }

  // Nothing is refused but a move for which there's no room.
  claim if @is_inside(floats) {
    (result is not none)
      == if change is :shift(at, way) {
        floats.has(one_pipe_along(@strokes[at].gesture.start.position, way))
          and every hand in @strokes[at].gesture.hands { floats.has(one_pipe_along(hand, way)) }
      } else {
        true
      }
  }

  changed = @edited(change)
  if changed.is_inside(floats) { changed } else { none }
}

// What one step changes: a stroke's moment or its path, a stroke that comes or goes, all the
// strokes at once, or the lap.
pub type Detail = moment(Size) | path(Size) | added(Size) | removed(Size) | strokes | lap

// What changes when that step is taken back.
pub fn Detail.undone(self) -> Detail {
  match self {
    :added(at) => :removed(at)
    :removed(at) => :added(at)
    else => self
  }
}

pub fn Edit.detail(self) -> Detail {
  match self {
    :nudge(at, _) => :moment(at)
    :shift(at, _) => :path(at)
    :remove(at) => :removed(at)
    :clear => :strokes
    :set_lap(_) => :lap
  }
}

// Takes just this detail from the loop on the other side of a step, for Undo or Redo. The two may
// differ in more, since a push can be cut short after any number of later steps.
pub fn Loop.with_detail_of(self, other: Loop, detail: Detail) -> Loop {
  // A step that wasn't about a stroke's path, or its being there, leaves that path as it is now.
  claim every at, stroke in @strokes {
    match detail {
      :strokes => true
      :removed(gone) if at >= gone => at == gone or identical(result.strokes[at - 1], stroke)
      :added(came) if at >= came => identical(result.strokes[at + 1], stroke)
      else => detail == :path(at) or identical(result.strokes[at].gesture, stroke.gesture)
    }
  }

  var changed = self
  match detail {
    :moment(at) => changed.strokes[at].moment = other.strokes[at].moment
    :path(at) => changed.strokes[at].gesture = other.strokes[at].gesture
    :added(at) => changed.strokes.insert(at, other.strokes[at])
    :removed(at) => _ = changed.strokes.remove(at)
    :strokes => changed.strokes = other.strokes
    :lap => changed.seconds = other.seconds
  }

  changed
}

// Undo gives back exactly the loop before an edit, and Redo the one after it.
pub proof fn is_taken_back(before: Loop, change: Edit) {
  require match change {
    :nudge(at, _) | :shift(at, _) | :remove(at) => at < before.strokes.size
    else => true
  }

  claim identical(before.edited(change).with_detail_of(before, change.detail().undone()), before)
  claim identical(
    before.with_detail_of(before.edited(change), change.detail()),
    before.edited(change),
  )
}
