import ./point { Point }

fn water_except(is_stone: fn(Int, Int) -> Bool) -> Layer<Bool> {
  List.filled_by(cell_count, cell => not is_stone(column_of(cell), row_of(cell)))
}

test "stones that touch only at their corners can't be seen between" {
  water = water_except((column, row) => column + row == 100)
  from = cell_at(each(45, 49), 50)
  grid.each_cell_near(grid.center_of(from), 16.0, to => {
    if column_of(to) + row_of(to) >= 100 { expect not is_clear(water, from, to) }
  })

  expect is_clear(water, from, cell_at(40, 45))
}

// How far a line misses a cell's square by, which is below zero if it cuts through.
fn miss(cell: Cell, from: Point, to: Point) -> F64 {
  (along, offset) = (to - from, grid.center_of(cell) - from)
  (offset.x * along.y - offset.y * along.x).abs() - (along.x.abs() + along.y.abs()) / 2.0
}

test "a stone hides just the cells whose line runs through it" {
  from = cell_at(50, 50)
  stone = cell_at(each(47, 50, 51, 55), each(46, 49, 53))
  water = water_except((column, row) => cell_at(column, row) == stone)
  (eye, rock) = (grid.center_of(from), grid.center_of(stone))
  grid.each_cell_near(eye, 16.0, to => {
    target = grid.center_of(to)
    is_past = (target - eye).dot(rock - eye) > 0.0 and (target - rock).dot(target - eye) >= 0.0

    // A line that only touches the stone's corner may pass it or not.
    if miss(stone, eye, target) != 0.0 {
      expect is_clear(water, from, to) == not (is_past and miss(stone, eye, target) < 0.0)
    }
  })
}
