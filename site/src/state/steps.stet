// Undo and Redo, which go through the changes to a place's pieces and to its loop in one order.
import extra/undo
import ../rules/loops { Detail, Loop }
import ../rules/pieces { Piece }
import ./layout
import ./looping

pub const most_steps = 100

// What a step changed. Undo and Redo bring back this, and leave the rest as it is.
type Subject = pieces(selected: Size?) | kept(Detail)

// `latest` is the subject of the step that led here.
data Work { pieces: List<Piece>, kept: Loop, latest: Subject? }

var history = undo.History<Work>.new(max_steps: most_steps)
var latest: Subject? = none

// The newest step stays out of the history for as long as the key that made it may repeat.
data Step { before: Work, subject: Subject, held_key: Text? }

var unfinished: Step? = none

pub live can_undo = @unfinished is not none or @history.can_undo()
pub live can_redo = @unfinished is none and @history.can_redo()

fn present() -> Work {
  Work { pieces: layout.pieces, kept: looping.looper.kept, latest: @latest }
}

// Call these two just after a change. Like any edit, a piece's ends the stroke of a drag.
pub fn note_pieces(before: [Piece], held_key: Text? = none) {
  looping.end_drag()
  note(Step {
    before: Work { ..present(), pieces: before },
    subject: :pieces(layout.selected),
    held_key,
  })
}

pub fn note_loop(take before: Loop, detail: Detail, held_key: Text? = none) {
  note(Step { before: Work { ..present(), kept: before }, subject: :kept(detail), held_key })
}

fn note(take step: Step) {
  if @unfinished is some(begun)
      and begun.held_key == step.held_key
      and begun.subject == step.subject {
    if begun.is_back_at_start() { @unfinished = none }
    return
  }

  finish()
  is_held = step.held_key is not none
  @unfinished = step
  if not is_held { finish() }
}

// A hold can turn a piece right round, or take a stroke round the lap. Like a drag that ends where
// it began, that's no step.
fn Step.is_back_at_start(self) -> Bool {
  match @subject {
    :pieces(_) => layout.pieces == @before.pieces
    :kept(detail) => looping.looper.kept == looping.looper.kept.with_detail_of(@before.kept, detail)
  }
}

fn finish() {
  step = @unfinished.take() else return
  @history.record(Work { ..step.before, latest: @latest })
  @latest = step.subject
}

pub fn end_hold(key: Str) {
  if @unfinished?.held_key == key { finish() }
}

pub fn forget() {
  @history.clear()
  (@latest, @unfinished) = (none, none)
}

pub fn undo_change() { travel(is_back: true) }
pub fn redo_change() { travel(is_back: false) }

fn travel(is_back: Bool) {
  layout.select(none)
  finish()
  var work = present()
  has_moved = if is_back { @history.undo(edit work) } else { @history.redo(edit work) }
  if not has_moved { return }
  subject = if is_back { @latest } else { work.latest }
  @latest = work.latest
  match subject else panic("a step has a subject") {
    :pieces(_) => layout.restore(work.pieces)
    :kept(made) => {
      detail = if is_back { made.undone() } else { made }
      looping.restore(looping.looper.kept.with_detail_of(work.kept, detail), detail)
    }
  }
}
