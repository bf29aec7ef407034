// A chart says which cells are stone, how deep the rest are, and which of them the sea can reach.
import ./grid { Cell, Layer, cell_count, column_of, row_of }
import ./pieces { Piece }
import ./pipes { Pipe }
import ./reach

// Depths are a share of the harbor's full depth.
const sandbank_depth = 0.4

pub type Chart {
  pub readonly solid: Layer<Bool>,
  pub readonly reached: Layer<Bool>,
  pub readonly depth: Layer<F64>,
}
  claim reach.is_reach(@solid, @reached)
  claim is_in_depth(@depth)
  claim is_harbor(@solid)
  claim is_clear_offshore(@solid, @depth)

// The open sea is water, and the grid's edge is stone, so no row runs on into the next.
spec fn is_harbor(solid: Layer<Bool>) -> Bool {
  not solid[grid.open_sea] and every cell in 0..cell_count {
    solid[cell] or (0 < column_of(cell) < grid.width - 1 and 0 < row_of(cell) < grid.height - 1)
  }
}

// All of the open sea, where the sea's own swells start, is deep water from rim to rim.
spec fn is_clear_offshore(solid: Layer<Bool>, depth: Layer<F64>) -> Bool {
  every cell in grid.shown_rows * grid.width..cell_count - grid.width {
    depth[cell] == 1.0
      and solid[cell] == (column_of(cell) == 0 or column_of(cell) == grid.width - 1)
  }
}

// Waves would stop in water with no depth, and outrun the grid in water that's much deeper.
spec fn is_in_depth(depth: Layer<F64>) -> Bool {
  every cell in 0..cell_count { 0.4 <= depth[cell] <= 1.0 }
}

pub fn Chart.new(pieces: [Piece]) -> Chart {
  var solid: Layer<Bool> = List.filled_by(cell_count, cell => is_shore(cell))
  var depth: Layer<F64> = List.filled(cell_count, 1.0)
  for piece in pieces {
    invariant is_in_depth(depth) and is_harbor(solid) and is_clear_offshore(solid, depth)

    piece.each_cell((cell, inside) => {
      // A piece may hang over the open sea, out of sight, and doesn't change it.
      if row_of(cell) >= grid.shown_rows { return }
      if piece.kind.is_solid() {
        solid[cell] = true
      } else if row_of(cell) >= grid.wall_rows {
        // Sand stays out of the inlets, and is painted only where it lies.
        over_sand = depth_over_sand(inside / piece.kind.radius)
        if over_sand < depth[cell] { depth[cell] = over_sand }
      }
    })
  }

  reached = reach.flood(solid)
  Chart { solid, reached, depth }
}

// A sandbank is a dome. Waves are slowest over its middle, so it gathers them as a lens would.
fn depth_over_sand(share_inside: F64) -> F64 {
  claim not (result < sandbank_depth)

  from_middle = 1.0 - share_inside
  sandbank_depth + (1.0 - sandbank_depth) * from_middle * from_middle
}

// The sea wall, less its inlets, and a rim of stone around the rest.
fn is_shore(cell: Cell) -> Bool {
  (column, row) = (column_of(cell), row_of(cell))
  if row < grid.wall_rows { return row < pipes.inlet_top or not is_inlet(column) }
  column == 0 or column == grid.width - 1 or row == grid.height - 1
}

fn is_inlet(column: Int) -> Bool {
  half = pipes.inlet_width / 2
  Pipe.all.any(pipe => pipe.middle() - half <= column < pipe.middle() + half)
}

// Where a pipe meets the sea. That's the middle of its opening, or the nearest part that isn't shut
// by stone.
pub fn Chart.mouth(self, pipe: Pipe) -> Cell? {
  claim match result {
    some(mouth) => pipe.opening().has(mouth) and @reached[mouth]
    none => every cell in pipe.opening() { not @reached[cell] }
  }

  // The sea reaches no cell that's nearer the middle line, and of two that are equally near, it's
  // the one on the right.
  claim if result is some(mouth) {
    every cell in pipe.opening() {
      (chosen, other) = (off_middle(pipe, mouth), off_middle(pipe, cell))
      if @reached[cell] {
        chosen < other or (chosen == other and column_of(mouth) >= column_of(cell))
      }
    }
  }

  pipe.opening().first_where(cell => @reached[cell])
}

// How far a cell's center is from the middle line of a pipe's opening, in half cells.
spec fn off_middle(pipe: Pipe, cell: Cell) -> Int {
  (2 * column_of(cell) + 1 - 2 * pipe.middle()).abs()
}

pub fn Chart.can_reach(self, pipe: Pipe) -> Bool {
  // A pipe that's walled off is reported, whatever the shape of the wall.
  claim every pool: Layer<Bool> {
    is_shut_in = every cell in pipe.opening() { pool[cell] or @solid[cell] }
    if reach.is_basin(@solid, pool) and is_shut_in and not pool[grid.open_sea] { not result }
  }

  // No other pipe is, so if there's a channel to it, however narrow or winding, it's reachable.
  claim every channel: List<Cell> {
    every cell in pipe.opening() {
      if reach.is_channel(@solid, channel, cell) { result }
    }
  }

  @mouth(pipe) is not none
}
