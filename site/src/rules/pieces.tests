type Near = Int where -12 <= it <= 12
type Slack = Int where 0 <= it <= 5

// The cells that a piece can be picked up by.
fn handle_of(piece: Piece) -> Set<grid.Cell> {
  var cells = Set<grid.Cell>()
  piece.each_cell((cell, _) => {
    is_on_buoy = (grid.center_of(cell) - piece.position()).length() <= 3.0
    if piece.kind.is_movable() and (piece.kind.is_solid() or is_on_buoy) { cells.add(cell) }
  })

  cells
}

test "a press right on a piece picks up the one that's seen there, whatever lies near it" (
  under: Piece,
  kind: Kind,
  offset: (Near, Near),
  turn: Degrees,
  slack: Slack,
) {
  place = under.position() + Point { x: F64(offset.0), y: F64(offset.1) }
  over = Piece { ..under.moved_to(place), kind, turn }
  on_top = handle_of(over)
  for cell in on_top {
    expect topmost_at([under, over], grid.center_of(cell), F64(slack)) == 1
  }

  for cell in handle_of(under) {
    if on_top.has(cell) { continue }
    expect topmost_at([under, over], grid.center_of(cell), F64(slack)) == 0
  }
}

test "a press that just misses a piece picks it up, and one that's further off doesn't" {
  boulder = [Piece { kind: :boulder, x: 60, y: 60 }]
  expect topmost_at(boulder, Point { x: 68.5, y: 60.0 }, 4.0) == 0
  expect topmost_at(boulder, Point { x: 69.5, y: 60.0 }, 4.0) is none
}
