import ./grid { cell_at, column_of, row_of }

fn stones(is_stone: fn(Int, Int) -> Bool) -> Layer<Bool> {
  List.filled_by(cell_count, cell => is_stone(column_of(cell), row_of(cell)))
}

test "a wall from side to side cuts off all that's behind it" {
  reached = flood(stones((_, row) => row == 50))
  expect reached.count(it => it) == (grid.height - 51) * width
  expect reached[cell_at(0, 51)] and not reached[cell_at(0, 49)]
}

test "a gap of one cell lets the sea in" {
  reached = flood(stones((column, row) => row == 50 and column != 7))
  expect reached.count(it => it) == cell_count - (width - 1)
}

test "stones that touch only at their corners hold the water back" {
  reached = flood(stones((column, row) => column + row == 20))
  expect reached[cell_at(11, 10)] and not reached[cell_at(9, 10)]
}

test "water doesn't wrap around from one side of the grid to the other" {
  reached = flood(stones((column, _) => column == 5))
  expect reached[cell_at(width - 1, 30)] and not reached[cell_at(0, 31)]
}
