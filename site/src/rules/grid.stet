// The harbor is a grid of cells, numbered row by row from the top left. The sea wall is along the
// top, and the last rows, which are never shown, are the open sea.
import ./point { Point }

pub const width = 160
pub const height = 116
pub const wall_rows = 4
pub const shown_rows = 96
pub const cell_count = width * height

pub type Cell = Int where 0 <= it < cell_count

// One value for each cell.
pub type Layer<T> = List<T> where it.size == cell_count

pub fn zeros() -> Layer<F64> { List.filled(cell_count, 0.0) }

// Water is part of the harbor if it's joined to this cell.
pub const open_sea: Cell = (height - 2) * width + width / 2

pub fn cell_at(column: Int, row: Int) -> Cell {
  require 0 <= column < width, 0 <= row < height

  row * width + column
}

pub fn column_of(cell: Cell) -> Int { cell % width }
pub fn row_of(cell: Cell) -> Int { cell / width }

pub fn center_of(cell: Cell) -> Point {
  Point { x: F64(column_of(cell)) + 0.5, y: F64(row_of(cell)) + 0.5 }
}

// The cell that a point is in, or the nearest one if the point is off the grid.
pub fn cell_under(point: Point) -> Cell {
  cell_at(
    point.x.floor().to_int_clamped(0, width - 1),
    point.y.floor().to_int_clamped(0, height - 1),
  )
}

// Visits each cell of a square that reaches this far from its middle on every side.
pub fn each_cell_near(middle: Point, distance: F64, visit: fn(Cell)) {
  corner = Point { x: distance, y: distance }
  (first, last) = (cell_under(middle - corner), cell_under(middle + corner))
  for row in row_of(first)..=row_of(last) {
    for column in column_of(first)..=column_of(last) { visit(cell_at(column, row)) }
  }
}

// Water moves only between cells that share a side, so stones that touch at a corner hold it back.
pub spec fn share_a_side(a: Cell, b: Cell) -> Bool {
  (a / width == b / width and (a == b + 1 or b == a + 1)) or a == b + width or b == a + width
}
