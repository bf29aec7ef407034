// Undo and Redo, which go through the changes to a place's pieces and to its loop in one order.
import extra/undo
import ../rules/loops { Detail, Loop }
import ../rules/pieces { Piece }
import ./layout
import ./looping

// What a step changed. Undo and Redo bring back this, and leave the rest as it is.
type Subject = pieces | kept(Detail)

// `latest` is the subject of the step that led here.
data Work { pieces: List<Piece>, kept: Loop, latest: Subject? }

var history = undo.History<Work>.new(max_steps: 100)
var latest: Subject? = none

pub live can_undo = @history.can_undo()
pub live can_redo = @history.can_redo()

fn present() -> Work {
  Work { pieces: layout.pieces, kept: looping.looper.kept, latest: @latest }
}

// Like any edit, this ends the stroke of a drag on the water.
pub fn note_pieces(before: [Piece]) {
  looping.end_drag()
  record(Work { ..present(), pieces: before }, :pieces)
}

pub fn note_loop(take before: Loop, detail: Detail) {
  record(Work { ..present(), kept: before }, :kept(detail))
}

fn record(take before: Work, subject: Subject) {
  @history.record(before)
  @latest = subject
}

pub fn forget() {
  @history.clear()
  @latest = none
}

pub fn undo_change() { travel(is_back: true) }
pub fn redo_change() { travel(is_back: false) }

fn travel(is_back: Bool) {
  layout.select(none)
  var work = present()
  has_moved = if is_back { @history.undo(edit work) } else { @history.redo(edit work) }
  if not has_moved { return }
  subject = if is_back { @latest } else { work.latest }
  @latest = work.latest
  match subject else panic("a step has a subject") {
    :pieces => layout.restore(work.pieces)
    :kept(detail) => looping.restore(looping.looper.kept.with_detail_of(work.kept, detail))
  }
}
