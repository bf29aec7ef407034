// Records pushes into a place's loop, and plays them back with a ghost paddle for each.
import ./gesture { Gesture, Ghost, longest_ticks }
import ./loops { Detail, KeptStroke, Lap, Loop, Part }
import ./organ { Organ }
import ./paddle { Floats, Paddle }
import ./sea { ticks_a_second }

// What a stroke's ghost is doing. It sits out the tick in which a person begins that stroke.
type Turn = sitting_out | waiting | pushing(Ghost)

// Unless the loop is edited, a ghost is out of the water before its stroke is due again.
claim every seconds: Lap { longest_ticks < seconds * ticks_a_second }

// The newest stroke, while a person's paddle is still making it. The loop has it from the start, as
// it will be if the hand does no more, so it can be shown, edited and undone at any time.
data Making { ticks: Size = 0, status: MakingStatus }

// Once a stroke is recorded, the paddle may still be gliding to its end.
type MakingStatus = dragging | stroking | recorded

pub type Looper {
  pub readonly floats: Floats,
  pub readonly kept: Loop,
  // This is none while the loop is stopped.
  pub readonly playhead: Part? = none,
  pub readonly is_recording: Bool = false,
  // Whether the latest push would have been kept, if there had been room.
  pub readonly has_refused: Bool = false,
  turns: List<Turn>,
  making: Making? = none,
}
  claim @kept.is_inside(@floats)
  claim @turns.size == @kept.strokes.size
  claim every turn in @turns {
    if turn is :pushing(ghost) { ghost.paddle.floats == @floats }
  }
  // An empty loop never plays, and any other does while it's recording.
  claim if @kept.is_empty() {
    @playhead is none
  } else {
    not @is_recording or @playhead is not none
  }
  claim @making is none or @playhead is not none

pub fn Looper.stopped(floats: Floats, take kept: Loop) -> Looper {
  require kept.is_inside(floats)

  claim result.playhead is none and not result.is_recording and identical(result.kept, kept)

  Looper { floats, kept, turns: List.filled(kept.strokes.size, Turn.waiting) }
}

pub fn Looper.is_playing(self) -> Bool { @playhead is not none }
pub fn Looper.is_making(self) -> Bool { @making is not none }

pub fn Looper.ghost(self, stroke: Int) -> Paddle? {
  :pushing(ghost) = (try @turns.get(stroke)) else return none
  ghost.paddle
}

pub fn Looper.play(edit self) {
  @stop()
  if not @kept.is_empty() { @playhead = 0 }
}

pub fn Looper.stop(edit self) {
  claim @playhead is none and not @is_recording

  if @making?.status != :recorded { @lift_paddle() }
  self = Looper.stopped(@floats, @kept)
}

pub fn Looper.set_recording(edit self, is_on: Bool) {
  if is_on and not @is_playing() { @play() }
  @is_recording = is_on
  if edit @making is some(making) { making.status = :recorded }
}

// Call this as a person's paddle sets out on a push. Returns whether that's kept.
pub fn Looper.begin_push(edit self, paddle: Paddle, is_drag: Bool) -> Bool {
  require paddle.floats == @floats

  claim result == (old @is_recording and old @kept.strokes.size < 8)
  claim @kept.strokes.size == old @kept.strokes.size + if result { 1 } else { 0 }
  claim @has_refused == (@is_recording and not result)

  @lift_paddle()
  @has_refused = @is_recording and @kept.is_full()
  if not @is_recording or @kept.is_full() { return false }
  moment = @playhead else 0
  @kept.strokes.push(KeptStroke { moment, gesture: Gesture.ahead_of(paddle) })
  @turns.push(:sitting_out)
  (@playhead, @making) = (moment, Making { status: if is_drag { :dragging } else { :stroking } })
  true
}

// Call this at each later move of a drag.
pub fn Looper.follow_drag(edit self, paddle: Paddle) {
  require paddle.floats == @floats

  making = @making else return
  if making.status != :dragging { return }
  edit newest = @kept.strokes[@kept.strokes.size - 1]
  newest.gesture = newest.gesture.redirected(making.ticks, paddle)
}

// No more of the drag is kept, though the paddle still glides up to where the hand was.
pub fn Looper.end_drag(edit self) {
  if edit @making is some(making) and making.status == :dragging { making.status = :recorded }
}

// Keeps a stroke that's being made just as far as it has got.
pub fn Looper.lift_paddle(edit self) {
  making = @making.take() else return
  edit newest = @kept.strokes[@kept.strokes.size - 1]
  newest.gesture = newest.gesture.cut_short(making.ticks)
}

// Goes on with a loop in which an edit, Undo or Redo has changed this detail.
pub fn Looper.revise(edit self, revised: Loop, detail: Detail) {
  require revised.is_inside(@floats)
  require if detail is :added(_) { revised.strokes.size == @kept.strokes.size + 1 }
  require if detail is :removed(_) { revised.strokes.size == @kept.strokes.size - 1 }

  claim @has_gone_on_with(revised, old self)

  // A stroke takes its own ghost away, and comes back with none, whatever the others are like.
  claim if detail is :removed(gone) {
    every at, turn in @turns {
      identical(turn, (old @turns)[if at < gone { at } else { at + 1 }])
    }
  }

  claim if detail is :added(came) and came <= old @turns.size {
    @ghost(came) is none and every at, turn in old @turns {
      identical(turn, @turns[if at < came { at } else { at + 1 }])
    }
  }

  origins = List<Origin>.filled_by(revised.strokes.size, at => match detail {
    :added(came) if at == came => :new
    :added(came) => :same_path(if at < came { at } else { at - 1 })
    :removed(gone) => :same_path(if at < gone { at } else { at + 1 })
    else => origin_by_number(revised.strokes, @kept.strokes, at)
  })

  @go_on_with(revised, origins)
}

// Another tab sends only its loop, so this has to guess which stroke is which. If there are as many
// as before, each is taken to have kept its number, even if it's now just like another.
pub fn Looper.follow_other_tab(edit self, revised: Loop) {
  require revised.is_inside(@floats)

  claim @has_gone_on_with(revised, old self)

  origins = if revised.strokes.size == @kept.strokes.size {
    List.filled_by(revised.strokes.size, at => origin_by_number(revised.strokes, @kept.strokes, at))
  } else {
    origins_by_looks(revised.strokes, @kept.strokes)
  }

  @go_on_with(revised, origins)
}

// It has the revised loop, and its playhead hasn't moved unless that's empty. If no stroke came or
// went, one with a new path has no ghost in the water, and the other ghosts go on as they were.
spec fn Looper.has_gone_on_with(self, revised: Loop, before: Looper) -> Bool {
  identical(@kept, revised)
    and (revised.is_empty() or @playhead == before.playhead)
    and if revised.strokes.size == before.kept.strokes.size {
      every at, stroke in revised.strokes {
        if stroke.gesture == before.kept.strokes[at].gesture {
          identical(@turns[at], before.turns[at])
        } else {
          @ghost(at) is none
        }
      }
    }
}

// Where a stroke of a revised loop came from, with the number that it had before.
type Origin = same_path(Int) | changed_path(Int) | new

// A ghost that's in the water finishes its stroke, unless that has gone or has a new path.
fn Looper.go_on_with(edit self, revised: Loop, origins: [Origin]) {
  proved require revised.is_inside(@floats) and origins.size == revised.strokes.size

  // A loop that's emptied stops, and one that's filled doesn't start, so Record goes off for both.
  if revised.is_empty() != @kept.is_empty() {
    self = Looper.stopped(@floats, revised)
    return
  }

  keeps_newest = origins.last() == Origin.same_path(@kept.strokes.size - 1)
  self = Looper {
    ..self,
    kept: revised,
    has_refused: @has_refused and revised.is_full(),
    turns: origins.map(origin => match origin {
      :same_path(at) => @turns[at]
      :changed_path(at) => if @turns[at] is :pushing(_) { :waiting } else { @turns[at] }
      :new => :waiting
    }),
    making: if keeps_newest { @making } else { none },
  }
}

fn origin_by_number(strokes: [KeptStroke], before: [KeptStroke], at: Int) -> Origin {
  was = before.get(at) else return :new
  if strokes[at].gesture == was.gesture { :same_path(at) } else { :changed_path(at) }
}

// None of the earlier strokes is used twice, and one that has kept its moment is matched before one
// that has only kept its path.
fn origins_by_looks(strokes: [KeptStroke], before: [KeptStroke]) -> List<Origin> {
  claim result.size == strokes.size

  var origins = List.filled(strokes.size, Origin.new)
  for may_be_moved in [false, true] {
    for was_at, was in before {
      if origins.has(:same_path(was_at)) { continue }
      for at, stroke in strokes {
        is_alike = stroke.gesture == was.gesture and (may_be_moved or stroke.moment == was.moment)
        if is_alike and origins[at] is :new {
          origins[at] = :same_path(was_at)
          break
        }
      }
    }
  }

  origins
}

// Call this just before a person's paddle has its own tick. The ghosts push in the order that they
// were recorded, so strokes that overlap take their turns as they did the first time.
pub fn Looper.tick(edit self, edit organ: Organ) {
  claim never uses Organ.stir except [Paddle.push]
  claim identical(@kept, old @kept)

  // It moves no stone, and reaches the pipes only by way of the water.
  claim organ.is_only_stirred_from(old organ)

  // A ghost sets out just when its stroke is due, and then takes one step of it at each tick, to
  // the end, even if it's due again on the way.
  claim if old @playhead is some(playhead) {
    every at, stroke in @kept.strokes {
      is_next_turn(
        @turns[at],
        (old @turns)[at],
        stroke.gesture,
        @kept.is_due(stroke.moment, playhead),
      )
    }
  }

  claim if old @playhead is some(playhead) {
    @playhead == @kept.after(playhead)
  } else {
    @playhead is none and identical(organ, old organ)
  }

  playhead = @playhead else return
  for at, stroke in @kept.strokes {
    is_due = @kept.is_due(stroke.moment, playhead)
    @turns[at] = next_turn(@turns[at], stroke.gesture, is_due, @floats, edit organ)
  }

  @playhead = @kept.after(playhead)
  making = @making else return
  length = if making.status == :dragging {
    longest_ticks
  } else {
    @kept.strokes[@kept.strokes.size - 1].gesture.hands.size
  }

  @making = if making.ticks + 1 < length {
    Making { ..making, ticks: making.ticks + 1 }
  } else {
    none
  }
}

fn next_turn(
  turn: Turn,
  gesture: Gesture,
  is_due: Bool,
  floats: Floats,
  edit organ: Organ,
) -> Turn {
  var ghost = match turn {
    :sitting_out => return :waiting
    :waiting if is_due => Ghost(gesture, floats)
    :waiting => return :waiting
    :pushing(under_way) => under_way
  }

  if ghost.tick(gesture, edit organ) { :pushing(ghost) } else { :waiting }
}

spec fn is_next_turn(turn: Turn, before: Turn, gesture: Gesture, is_due: Bool) -> Bool {
  steps = if turn is :pushing(ghost) { Int(ghost.ticks) } else { 0 }
  match before {
    :sitting_out => turn is :waiting
    :waiting => if is_due { steps == min(gesture.hands.size, 1) } else { turn is :waiting }
    :pushing(was) => steps == if was.ticks < gesture.hands.size { was.ticks + 1 } else { 0 }
  }
}
