// Where the reefs and sandbanks lie, and the changes that a player makes to that.
import ../rules/pieces { Kind, Piece }
import ../rules/point { Point }
import ./arrangements { Arrangement }
import ./place_slots
import ./progress
import ./steps

const most_pieces = 16

live saved = place_slots.slots(
  arrangements.form,
  on.outside_change: if value == progress.place { start_afresh() },
)

pub var pieces = @saved.get(progress.place).pieces
pub var selected: Size? = none

// A piece is slid by any part of it, which is this far from its middle, or turned by its knob.
type Motion = slide(Point) | turn

// A drag of the selected piece. It's one step to undo, however long it goes on.
data Drag { motion: Motion, before: List<Piece> }

var drag: Drag? = none

pub live selected_piece = @selected.map(at => @pieces[at])

// A study is played with the pieces that it gives.
tested claim progress.place.allows(@pieces)

pub live is_free = progress.place == :open_harbor
pub live can_add = @is_free and @pieces.size < most_pieces
pub live can_remove = @is_free and @selected is not none

// Call this on coming to another place, or when another tab has changed this one.
pub fn start_afresh() {
  (@drag, @selected) = (none, none)
  @pieces = @saved.get(progress.place).pieces
  steps.forget()
}

fn save() { @saved.set(progress.place, Arrangement { pieces: @pieces }) }

pub fn select(at: Size?) {
  if at == @selected { return }
  drop()
  @selected = at
}

// Takes hold of what's at this place. Returns false if that's only water.
pub fn grab(place: Point, slack: F64) -> Bool {
  if @selected_piece is some(piece) and piece.has_knob_at(place, slack) {
    @drag = Drag { motion: :turn, before: @pieces }
    return true
  }

  select(pieces.topmost_at(@pieces, place, slack))
  piece = @selected_piece else return false
  @drag = Drag { motion: :slide(place - piece.position()), before: @pieces }
  true
}

pub fn drag_to(place: Point) {
  (some(at), some(motion)) = (@selected, @drag?.motion) else return
  piece = @pieces[at]
  @pieces[at] = match motion {
    :slide(offset) => piece.moved_to(place - offset)
    :turn => piece.with_knob_toward(place)
  }
}

pub fn drop() {
  ended = @drag.take() else return
  if ended.before == @pieces { return }
  steps.note_dropped_piece(ended.before)
  save()
}

pub fn cancel_drag() {
  if @drag.take() is some(ended) { @pieces = ended.before }
}

// Any other change ends a drag first, so that a drag never holds a piece that has gone.
fn change(make_change: fn(edit List<Piece>)) {
  drop()
  var changed = @pieces
  make_change(edit changed)
  before = replace(edit @pieces, changed)
  if before != @pieces { steps.note_pieces(before) }
  save()
}

pub fn add(kind: Kind) {
  if not @can_add { return }
  change((edit all) => all.push(pieces.in_clear_water(kind, all)))
  @selected = @pieces.size - 1
}

pub fn remove_selected() {
  at = @selected else return
  if not @can_remove { return }
  select(none)
  change((edit all) => all.remove(at))
}

pub fn move_selected(offset: Point) {
  at = @selected else return
  change((edit all) => all[at] = all[at].moved_to(all[at].position() + offset))
}

pub fn turn_selected(degrees: Int) {
  at = @selected else return
  change((edit all) => all[at] = all[at].turned_to(all[at].turn + degrees))
}

pub fn start_over() {
  select(none)
  given = progress.setting.pieces
  change((edit all) => all = given)
}

// This is for Undo and Redo, so it isn't a step.
pub fn restore(restored: [Piece]) {
  if restored == @pieces { return }
  @pieces = restored
  save()
}
