// The water, by the linear shallow-water equations. Each cell has a level, and each side that two
// cells share has a flow. A difference in level speeds up the flow, and the flow changes the
// levels.
import ./chart { Chart }
import ./grid { Cell, Layer, cell_count, share_a_side, width }
import ./point { Point }

pub const ticks_a_second = 60

// In cells a tick, over the full depth. Waves are slower over shallows, which is what bends them.
pub const wave_speed = 0.32

// The share of a wave that each row keeps over a tick. The open sea swallows what leaves the
// harbor.
const kept_by_row: List<F64> = List.filled_by(grid.height, row => {
  offshore = F64(max(row - grid.shown_rows, 0)) / F64(grid.height - grid.shown_rows)
  0.9991 - 0.11 * offshore * offshore
})

// `east` and `south` are the flows out of each cell by those sides.
pub type Sea {
  pub readonly chart: Chart,
  pub readonly level: Layer<F64>,
  pub readonly east: Layer<F64>,
  pub readonly south: Layer<F64>,
}
  // No wave is ever in stone or in water that's walled off, and nothing flows in or out of either.
  claim is_flat_outside(@chart.reached, @level)
  claim is_held_in(@chart.reached, @east, 1)
  claim is_held_in(@chart.reached, @south, width)

spec fn is_flat_outside(reached: Layer<Bool>, level: Layer<F64>) -> Bool {
  every cell in 0..cell_count { reached[cell] or level[cell] == 0.0 }
}

// `stride` leads from a cell to the one that it flows into, which is never across the grid's edge.
spec fn is_held_in(reached: Layer<Bool>, flow: Layer<F64>, stride: Size) -> Bool {
  every cell in 0..cell_count {
    next = cell + stride
    flow[cell] == 0.0
      or (next < cell_count and share_a_side(cell, next) and reached[cell] and reached[next])
  }
}

// A cell has the same level in both seas, and the same flows through its east and south sides.
pub spec fn Sea.is_same_at(self, other: Sea, cell: Cell) -> Bool {
  identical(@level[cell], other.level[cell])
    and identical(@east[cell], other.east[cell])
    and identical(@south[cell], other.south[cell])
}

pub spec fn Sea.is_same_except_at(self, other: Sea, cell: Cell) -> Bool {
  identical(@chart, other.chart)
    and every rest in 0..cell_count { rest == cell or @is_same_at(other, rest) }
}

// Nothing flows through any of a cell's sides, and it's level with all the water that it touches.
spec fn Sea.is_still_around(self, cell: Cell) -> Bool {
  @level[cell] == 0.0
    and @east[cell] == 0.0
    and @south[cell] == 0.0
    and every next in 0..cell_count {
      if share_a_side(cell, next) and not @chart.solid[next] {
        @level[next] == 0.0
          and (next != cell - 1 or @east[next] == 0.0)
          and (next != cell - width or @south[next] == 0.0)
      }
    }
}

inline fn is_open_side(reached: Layer<Bool>, cell: Cell, stride: Size) -> Bool {
  stride < cell_count - cell and reached[cell] and reached[cell + stride]
}

pub fn Sea.calm(take chart: Chart) -> Sea {
  claim identical(result.chart, chart)
  claim every cell in 0..cell_count { result.is_still_around(cell) }

  Sea { chart, level: grid.zeros(), east: grid.zeros(), south: grid.zeros() }
}

// The waves go on over a new chart, except where there's now stone or they've been walled off.
pub fn Sea.rechart(edit self, take chart: Chart) {
  claim identical(@chart, chart) and @is_recharted_from(old self)

  for cell in 0..cell_count {
    if not chart.reached[cell] { @level[cell] = 0.0 }
  }

  carry_over(edit @east, 1, chart, @chart, @level)
  carry_over(edit @south, width, chart, @chart, @level)
  @chart = chart
}

// Each level in the harbor is as it was, and so is each flow, unless the depth under it changed.
pub spec fn Sea.is_recharted_from(self, before: Sea) -> Bool {
  is_carried_over(@east, before.east, 1, @chart, before.chart, @level)
    and is_carried_over(@south, before.south, width, @chart, before.chart, @level)
    and every cell in 0..cell_count {
      if @chart.reached[cell] { identical(@level[cell], before.level[cell]) }
    }
}

spec fn is_carried_over(
  flow: Layer<F64>,
  before: Layer<F64>,
  stride: Size,
  chart: Chart,
  last_chart: Chart,
  level: Layer<F64>,
) -> Bool {
  every cell in 0..cell_count {
    if is_open_side(chart.reached, cell, stride) {
      drop = level[cell] - level[cell + stride]
      (depth, last_depth) = (side_depth(chart, cell, stride), side_depth(last_chart, cell, stride))
      identical(flow[cell], eased(before[cell], drop, depth, last_depth))
    }
  }
}

fn carry_over(
  edit flow: Layer<F64>,
  stride: Size,
  chart: Chart,
  last_chart: Chart,
  level: Layer<F64>,
) {
  for cell in 0..cell_count {
    if not is_open_side(chart.reached, cell, stride) {
      flow[cell] = 0.0
      continue
    }

    drop = level[cell] - level[cell + stride]
    (depth, last_depth) = (side_depth(chart, cell, stride), side_depth(last_chart, cell, stride))
    flow[cell] = eased(flow[cell], drop, depth, last_depth)
  }
}

// A flow, once sand has come or gone under it. If it stayed as it was, a sandbank that's shaken
// would pump the waves up without limit, as a child pumps a swing.
fn eased(flow: F64, drop: F64, depth: F64, last_depth: F64) -> F64 {
  require 0.4 <= depth <= 1.0, 0.4 <= last_depth <= 1.0

  claim if depth == last_depth { identical(result, flow) }

  // Neither the amount of water that's moving nor its speed is ever more, but for rounding.
  claim if flow.abs() <= 100.0 and drop.abs() <= 100.0 {
    (now, before) = (in_step(result, drop, depth).abs(), in_step(flow, drop, last_depth).abs())
    now <= before + 1e-10 and now * last_depth <= before * depth + 1e-10
  }

  // Shallower water carries less, at the same speed.
  if depth < last_depth { return flow * (depth / last_depth) }

  // Deeper water carries no more, so the extra pull on the way to being in step is taken off.
  if depth > last_depth { return flow - pull(drop, depth - last_depth) / 2.0 }
  flow
}

// A flow is half a tick behind the levels. This is what it is at the same moment as they are.
spec fn in_step(flow: F64, drop: F64, depth: F64) -> F64 { flow + pull(drop, depth) / 2.0 }

inline fn side_depth(chart: Chart, cell: Cell, stride: Size) -> F64 {
  require stride < cell_count - cell

  (chart.depth[cell] + chart.depth[cell + stride]) / 2.0
}

pub fn Sea.tick(edit self) {
  claim @is_a_tick_after(old self)

  // A wave can't jump a wall, or slip past a corner. It gets to a cell only from water beside it.
  claim every cell in 0..cell_count {
    if (old self).is_still_around(cell) { @level[cell] == 0.0 }
  } by {
    stays_still(self, old self, cell)
  }

  quicken(edit @east, 1, @chart, @level)
  quicken(edit @south, width, @chart, @level)
  for cell in width..cell_count {
    if not @chart.reached[cell] { continue }
    inflow = @east[cell - 1] - @east[cell] + @south[cell - width] - @south[cell]
    @level[cell] = damped(@level[cell] + inflow, cell)
  }
}

// A flow depends only on the two cells that it joins, and a level only on the flows through that
// cell's own sides.
pub spec fn Sea.is_a_tick_after(self, before: Sea) -> Bool {
  identical(@chart, before.chart)
    and is_quickened(@east, before.east, 1, @chart, before.level)
    and is_quickened(@south, before.south, width, @chart, before.level)
    and every cell in width..cell_count {
      if @chart.reached[cell] {
        inflow = @east[cell - 1] - @east[cell] + @south[cell - width] - @south[cell]
        identical(@level[cell], damped(before.level[cell] + inflow, cell))
      }
    }
}

proof fn stays_still(after: Sea, before: Sea, cell: Cell) {
  require after.is_a_tick_after(before)

  claim if before.is_still_around(cell) { after.level[cell] == 0.0 }

  if not before.is_still_around(cell) or not after.chart.reached[cell] { return }
  prove cell >= width
  no_drop_no_flow(after.east, before.east, 1, after.chart, before.level, cell - 1)
  no_drop_no_flow(after.east, before.east, 1, after.chart, before.level, cell)
  no_drop_no_flow(after.south, before.south, width, after.chart, before.level, cell - width)
  no_drop_no_flow(after.south, before.south, width, after.chart, before.level, cell)
  prove after.east[cell - 1] == 0.0 and after.east[cell] == 0.0
  prove after.south[cell - width] == 0.0 and after.south[cell] == 0.0
  damps_nothing(
    before.level[cell]
      + (after.east[cell - 1] - after.east[cell] + after.south[cell - width] - after.south[cell]),
    cell,
  )
}

proof fn no_drop_no_flow(
  flow: Layer<F64>,
  before: Layer<F64>,
  stride: Size,
  chart: Chart,
  level: Layer<F64>,
  cell: Cell,
) {
  require is_quickened(flow, before, stride, chart, level)

  claim if is_open_side(chart.reached, cell, stride)
      and before[cell] == 0.0
      and level[cell] == 0.0
      and level[cell + stride] == 0.0 {
    flow[cell] == 0.0
  }

  if is_open_side(chart.reached, cell, stride) {
    damps_nothing(
      before[cell] + pull(level[cell] - level[cell + stride], side_depth(chart, cell, stride)),
      cell,
    )
  }
}

proof fn damps_nothing(value: F64, cell: Cell) {
  claim if value == 0.0 { damped(value, cell) == 0.0 }
}

spec fn is_quickened(
  flow: Layer<F64>,
  before: Layer<F64>,
  stride: Size,
  chart: Chart,
  level: Layer<F64>,
) -> Bool {
  every cell in 0..cell_count {
    if is_open_side(chart.reached, cell, stride) {
      gain = pull(level[cell] - level[cell + stride], side_depth(chart, cell, stride))
      identical(flow[cell], damped(before[cell] + gain, cell))
    }
  }
}

fn quicken(edit flow: Layer<F64>, stride: Size, chart: Chart, level: Layer<F64>) {
  require stride <= width

  for cell in 0..cell_count - stride {
    if not is_open_side(chart.reached, cell, stride) { continue }
    gain = pull(level[cell] - level[cell + stride], side_depth(chart, cell, stride))
    flow[cell] = damped(flow[cell] + gain, cell)
  }
}

// How much faster water flows between two cells, after a tick with this drop from one to the other.
inline fn pull(drop: F64, depth: F64) -> F64 { wave_speed * wave_speed * depth * drop }

inline fn damped(value: F64, cell: Cell) -> F64 { value * kept_by_row[cell / width] }

// Brings a cell `share` of the way to a wave of this height that's traveling along `heading`.
pub fn Sea.stir(edit self, cell: Cell, height: F64, heading: Point, share: F64) {
  claim @is_same_except_at(old self, cell)
  claim if @chart.reached[cell] {
    identical(@level[cell], (old @level)[cell] + (height - (old @level)[cell]) * share)
  }

  if not @chart.reached[cell] { return }
  flow = heading * (height * @speed_at(cell))
  @level[cell] += (height - @level[cell]) * share
  if is_open_side(@chart.reached, cell, 1) { @east[cell] += (flow.x - @east[cell]) * share }
  if is_open_side(@chart.reached, cell, width) { @south[cell] += (flow.y - @south[cell]) * share }
}

// Adds water to a cell, or takes some out, and pushes it in no direction.
pub fn Sea.pour(edit self, cell: Cell, amount: F64) {
  claim @is_same_except_at(old self, cell)
  claim identical(@east, old @east) and identical(@south, old @south)
  claim if @chart.reached[cell] { identical(@level[cell], (old @level)[cell] + amount) }

  if @chart.reached[cell] { @level[cell] += amount }
}

pub fn Sea.speed_at(self, cell: Cell) -> F64 { wave_speed * @chart.depth[cell].sqrt() }
