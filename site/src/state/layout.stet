// Where the reefs and sandbanks lie, and the changes that a player makes to that.
import extra/undo
import ../rules/pieces { Kind, Piece }
import ../rules/point { Point }

pub const most_pieces = 16

const first_pieces: List<Piece> = [
  Piece { kind: :reef, x: 28, y: 54, turn: 55 },
  Piece { kind: :sandbank, x: 124, y: 54 },
]

pub var pieces = first_pieces
pub var selected: Size? = none
pub var history = undo.History<List<Piece>>.new(max_steps: 100)

// A piece is slid by any part of it, which is this far from its middle, or turned by its knob.
type Hold = slide(Point) | turn

// A drag of the selected piece. It's one step to undo, however long it goes on.
data Drag { hold: Hold, before: List<Piece> }

var drag: Drag? = none

pub live selected_piece = @selected.map(at => @pieces[at])

pub fn select(at: Size?) {
  if at == @selected { return }
  drop()
  @selected = at
}

// Takes hold of what's at this place. Returns false if that's only water.
pub fn grab(place: Point, slack: F64) -> Bool {
  if @selected_piece is some(piece) and piece.has_knob_at(place, slack) {
    @drag = Drag { hold: :turn, before: @pieces }
    return true
  }

  select(pieces.topmost_at(@pieces, place, slack))
  piece = @selected_piece else return false
  @drag = Drag { hold: :slide(place - piece.position()), before: @pieces }
  true
}

pub fn drag_to(place: Point) {
  (some(at), some(hold)) = (@selected, @drag?.hold) else return
  piece = @pieces[at]
  @pieces[at] = match hold {
    :slide(offset) => piece.moved_to(place - offset)
    :turn => piece.with_knob_toward(place)
  }
}

pub fn drop() {
  if @drag.take() is some(ended) and ended.before != @pieces { @history.record(ended.before) }
}

pub fn cancel_drag() {
  if @drag.take() is some(ended) { @pieces = ended.before }
}

// Any other change ends a drag first, so that a drag never holds a piece that has gone.
fn change(make_change: fn(edit List<Piece>)) {
  drop()
  var changed = @pieces
  @history.change(edit changed, make_change)
  @pieces = changed
}

pub fn add(kind: Kind) {
  if @pieces.size >= most_pieces { return }
  change((edit all) => all.push(pieces.in_clear_water(kind, all)))
  @selected = @pieces.size - 1
}

pub fn remove_selected() {
  at = @selected else return
  select(none)
  change((edit all) => all.remove(at))
}

pub fn turn_selected(degrees: Int) {
  at = @selected else return
  change((edit all) => all[at] = all[at].turned_to(all[at].turn + degrees))
}

pub fn undo_change() {
  select(none)
  @history.undo(edit @pieces)
}

pub fn redo_change() {
  select(none)
  @history.redo(edit @pieces)
}
