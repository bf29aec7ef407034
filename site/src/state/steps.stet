// Undo and Redo, which go through the changes to a place's pieces and to its loop in one order.
import extra/undo
import ../rules/loops { Detail, Loop }
import ../rules/pieces { Piece }
import ./layout
import ./looping

pub const most_steps = 100

// What a step changed, as it is on the step's other side. Undo and Redo bring back just that, and
// leave the rest as it is.
type Step = pieces(other: List<Piece>, selected: Size?) | kept(other: Loop, detail: Detail)

// The step that Undo would take back. The history has those before it, and those that were undone.
var latest: Step? = none
var history = undo.History<Step?>.new(max_steps: most_steps)

// A key's step stays out of the history for as long as that key may repeat. It may yet come to
// nothing, and Redo is then as it was.
data Hold { key_name: Text, step: Step }

var hold: Hold? = none

// This is set only while `within_hold` runs.
var held_key: Text? = none

pub live can_undo = @hold is not none or @history.can_undo()
pub live can_redo = @hold is none and @history.can_redo()

// The step that `act` makes is one with those that the key's repeats go on to make.
pub fn within_hold(key_name: Str, act: fn()) {
  @held_key = key_name
  act()
  @held_key = none
}

// Call these three just after a change. Like any edit, a piece's ends the stroke of a drag.
pub fn note_pieces(before: [Piece]) {
  looping.end_drag()
  note(:pieces(before, layout.selected), @held_key)
}

// A piece's drag is a step of its own, even if it's a held key that ends it.
pub fn note_dropped_piece(before: [Piece]) {
  looping.end_drag()
  note(:pieces(before, layout.selected), none)
}

pub fn note_loop(take before: Loop, detail: Detail) {
  note(:kept(before, detail.undone()), @held_key)
}

fn note(take step: Step, key_name: Text?) {
  if @hold is some(hold) and hold.key_name == key_name and hold.step.has_subject_of(step) {
    if hold.step.changes_nothing() { @hold = none }
    return
  }

  end_hold()
  if key_name is some(name) { @hold = Hold { key_name: name, step } } else { record(step) }
}

fn Step.has_subject_of(self, next: Step) -> Bool {
  match self {
    :pieces(_, selected) => next is :pieces(_, next_selected) and selected == next_selected
    :kept(_, detail) => next is :kept(_, next_detail) and detail == next_detail
  }
}

// A hold can turn a piece right round, or take a stroke round the lap. Like a drag that ends where
// it began, that's no step.
fn Step.changes_nothing(self) -> Bool {
  match self {
    :pieces(other, _) => layout.pieces == other
    :kept(other, detail) => looping.looper.kept == looping.looper.kept.with_detail_of(other, detail)
  }
}

fn record(take step: Step) { @history.record(replace(edit @latest, step)) }

fn end_hold() {
  if @hold.take() is some(ended) { record(ended.step) }
}

pub fn release_key(name: Str) {
  if @hold?.key_name == name { end_hold() }
}

pub fn forget() {
  @history.clear()
  (@latest, @hold) = (none, none)
}

pub fn undo_change() {
  end_drag_and_hold()
  if not @history.can_undo() { return }
  cross_latest()
  @history.undo(edit @latest)
}

pub fn redo_change() {
  end_drag_and_hold()
  if @history.redo(edit @latest) { cross_latest() }
}

// Letting go of the piece ends its drag, and no piece is then selected that a step could remove.
fn end_drag_and_hold() {
  layout.select(none)
  end_hold()
}

// Goes to the step's other side, and leaves in it the way back. That's taken from how things are
// now, since a stroke goes on being made after the step that adds it.
fn cross_latest() {
  match @latest.take() else panic("there's a step to cross") {
    :pieces(other, selected) => {
      @latest = :pieces(layout.pieces, selected)
      layout.restore(other)
    }
    :kept(other, detail) => {
      @latest = :kept(looping.looper.kept, detail.undone())
      looping.restore(looping.looper.kept.with_detail_of(other, detail), detail)
    }
  }
}
