// Says what a blade can stir from where it is. Without this, one that's beside a reef would stir
// the water behind it.
import ./grid { Cell, Layer, cell_at, cell_count, column_of, row_of, share_a_side }

// The cell is in the rectangle that has the other two at its corners.
pub spec fn is_between(cell: Cell, from: Cell, to: Cell) -> Bool {
  min(column_of(from), column_of(to)) <= column_of(cell) <= max(column_of(from), column_of(to))
    and min(row_of(from), row_of(to)) <= row_of(cell) <= max(row_of(from), row_of(to))
}

// A wall runs between the two cells. That is, `from` is on a side that water can't leave for the
// side of `to`, except by going around, outside their rectangle.
pub spec fn is_walled_from(water: Layer<Bool>, side: Layer<Bool>, from: Cell, to: Cell) -> Bool {
  side[from] and not side[to] and every cell in 0..cell_count {
    every next in 0..cell_count {
      if side[cell] and share_a_side(cell, next) and is_between(next, from, to) {
        side[next] or not water[next]
      }
    }
  }
}

// Whether there's only water along a line. It goes from side to side of each cell, as waves do, so
// it can't slip between stones that touch at a corner.
pub fn is_clear(water: Layer<Bool>, from: Cell, to: Cell) -> Bool {
  claim if result { water[from] and water[to] }

  // No wall is seen through, whatever its shape and however thin.
  claim every side: Layer<Bool> {
    if is_walled_from(water, side, from, to) { not result }
  }

  // Nothing else is in the way.
  claim if (every cell in 0..cell_count { water[cell] or not is_between(cell, from, to) }) {
    result
  }

  (last_column, last_row) = (column_of(to), row_of(to))
  var column = column_of(from), row = row_of(from)
  (across, down) = ((last_column - column).abs(), (last_row - row).abs())

  // This is above zero when the line meets the next row before it meets the next column.
  var lean = down - across
  while water[cell_at(column, row)] {
    invariant is_between(cell_at(column, row), from, to)
    invariant water[from] or cell_at(column, row) == from
    invariant every side: Layer<Bool> {
      if is_walled_from(water, side, from, to) and water[cell_at(column, row)] {
        side[cell_at(column, row)]
      }
    }

    if column == last_column and row == last_row { return true }
    if row == last_row or (column != last_column and lean <= 0) {
      column += if column < last_column { 1 } else { -1 }
      lean += 2 * down
    } else {
      row += if row < last_row { 1 } else { -1 }
      lean -= 2 * across
    }
  }

  false
}
