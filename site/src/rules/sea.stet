// The water, by the linear shallow-water equations. Each cell has a level, and each side that two
// cells share has a flow. A difference in level speeds up the flow, and the flow changes the
// levels.
import ./chart { Chart }
import ./grid { Cell, Layer, cell_count, width }
import ./point { Point }

pub const ticks_a_second = 60

// In cells a tick, over the full depth. Waves are slower over shallows, which is what bends them.
pub const wave_speed = 0.32

// The share of a wave that each row keeps over a tick. The open sea swallows what leaves the
// harbor.
const kept_by_row: List<F64> = List.filled_by(grid.height, row => {
  offshore = F64(max(row - grid.shown_rows, 0)) / F64(grid.height - grid.shown_rows)
  0.9991 - 0.11 * offshore * offshore
})

// `east` and `south` are the flows out of each cell by those sides.
pub type Sea {
  pub readonly chart: Chart,
  pub readonly level: Layer<F64>,
  pub readonly east: Layer<F64>,
  pub readonly south: Layer<F64>,
}
  // No wave is ever in stone or in water that's walled off, and nothing flows in or out of either.
  claim is_flat_outside(@chart.reached, @level)
  claim is_held_in(@chart.reached, @east, 1)
  claim is_held_in(@chart.reached, @south, width)

spec fn is_flat_outside(reached: Layer<Bool>, level: Layer<F64>) -> Bool {
  every cell in 0..cell_count { reached[cell] or level[cell] == 0.0 }
}

// `stride` leads from a cell to the one that it flows into.
spec fn is_held_in(reached: Layer<Bool>, flow: Layer<F64>, stride: Size) -> Bool {
  every cell in 0..cell_count { is_open_side(reached, cell, stride) or flow[cell] == 0.0 }
}

inline fn is_open_side(reached: Layer<Bool>, cell: Cell, stride: Size) -> Bool {
  stride < cell_count - cell and reached[cell] and reached[cell + stride]
}

pub fn Sea.calm(take chart: Chart) -> Sea {
  claim identical(result.chart, chart)

  Sea { chart, level: grid.zeros(), east: grid.zeros(), south: grid.zeros() }
}

// The waves go on over a new chart, except where there's now stone or they've been walled off.
pub fn Sea.rechart(edit self, take chart: Chart) {
  claim identical(@chart, chart)

  for cell in 0..cell_count {
    if not chart.reached[cell] { @level[cell] = 0.0 }
    if not is_open_side(chart.reached, cell, 1) { @east[cell] = 0.0 }
    if not is_open_side(chart.reached, cell, width) { @south[cell] = 0.0 }
  }

  @chart = chart
}

// No wave can jump a wall, since a flow depends only on the two cells that it joins, and a level
// only on the flows through that cell's own sides.
pub fn Sea.tick(edit self) {
  claim identical(@chart, old @chart)
  claim is_quickened(@east, old @east, 1, @chart, old @level)
  claim is_quickened(@south, old @south, width, @chart, old @level)
  claim every cell in width..cell_count {
    if @chart.reached[cell] {
      inflow = @east[cell - 1] - @east[cell] + @south[cell - width] - @south[cell]
      identical(@level[cell], damped((old @level)[cell] + inflow, cell))
    }
  }

  quicken(edit @east, 1, @chart, @level)
  quicken(edit @south, width, @chart, @level)
  for cell in width..cell_count {
    if not @chart.reached[cell] { continue }
    inflow = @east[cell - 1] - @east[cell] + @south[cell - width] - @south[cell]
    @level[cell] = damped(@level[cell] + inflow, cell)
  }
}

spec fn is_quickened(
  flow: Layer<F64>,
  before: Layer<F64>,
  stride: Size,
  chart: Chart,
  level: Layer<F64>,
) -> Bool {
  every cell in 0..cell_count {
    if is_open_side(chart.reached, cell, stride) {
      gain = pull(level[cell] - level[cell + stride], chart.depth[cell], chart.depth[cell + stride])
      identical(flow[cell], damped(before[cell] + gain, cell))
    }
  }
}

fn quicken(edit flow: Layer<F64>, stride: Size, chart: Chart, level: Layer<F64>) {
  require stride <= width

  for cell in 0..cell_count - stride {
    if not is_open_side(chart.reached, cell, stride) { continue }
    gain = pull(level[cell] - level[cell + stride], chart.depth[cell], chart.depth[cell + stride])
    flow[cell] = damped(flow[cell] + gain, cell)
  }
}

// How much faster water flows between two cells, after a tick with this drop from one to the other.
inline fn pull(drop: F64, depth: F64, other_depth: F64) -> F64 {
  wave_speed * wave_speed * (depth + other_depth) / 2.0 * drop
}

inline fn damped(value: F64, cell: Cell) -> F64 { value * kept_by_row[cell / width] }

// Brings a cell `share` of the way to a wave of this height that's traveling along `heading`.
pub fn Sea.stir(edit self, cell: Cell, height: F64, heading: Point, share: F64) {
  claim identical(@chart, old @chart)

  if not @chart.reached[cell] { return }
  flow = heading * (height * @speed_at(cell))
  @level[cell] += (height - @level[cell]) * share
  if is_open_side(@chart.reached, cell, 1) { @east[cell] += (flow.x - @east[cell]) * share }
  if is_open_side(@chart.reached, cell, width) { @south[cell] += (flow.y - @south[cell]) * share }
}

// Adds water to a cell, or takes some out, and pushes it in no direction.
pub fn Sea.pour(edit self, cell: Cell, amount: F64) {
  claim identical(@chart, old @chart)

  if @chart.reached[cell] { @level[cell] += amount }
}

pub fn Sea.speed_at(self, cell: Cell) -> F64 { wave_speed * @chart.depth[cell].sqrt() }
