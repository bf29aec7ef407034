// Undo and Redo, which go through the changes to a place's pieces and to its loop in one order.
import extra/undo
import ../rules/loops { Loop }
import ../rules/pieces { Piece }
import ./layout
import ./looping

data Work { pieces: List<Piece>, kept: Loop }

var history = undo.History<Work>.new(max_steps: 100)

pub live can_undo = @history.can_undo()
pub live can_redo = @history.can_redo()

// A stroke mustn't grow after a later step, or undoing that step would shorten it.
pub fn note_pieces(before: [Piece]) {
  looping.end_drag()
  @history.record(Work { pieces: before, kept: looping.looper.kept })
}

// A piece may be in the middle of a drag, which will be a step of its own when it's dropped.
pub fn note_loop(take before: Loop) {
  @history.record(Work { pieces: layout.settled(), kept: before })
}

pub fn forget() { @history.clear() }

pub fn undo_change() { travel(is_back: true) }
pub fn redo_change() { travel(is_back: false) }

fn travel(is_back: Bool) {
  layout.select(none)
  var work = Work { pieces: layout.pieces, kept: looping.looper.kept }
  if is_back { @history.undo(edit work) } else { @history.redo(edit work) }
  layout.restore(work.pieces)
  looping.restore(work.kept)
}
