// Finds the water that waves from the open sea can get to.
import ./grid { Cell, Layer, cell_count, open_sea, share_a_side, width }

// Each cell beside this one is either stone or in the region.
spec fn is_surrounded(solid: Layer<Bool>, region: Layer<Bool>, cell: Cell) -> Bool {
  every next in 0..cell_count {
    if share_a_side(cell, next) { region[next] or solid[next] }
  }
}

// A basin is a region of water with nothing but stone around it.
pub spec fn is_basin(solid: Layer<Bool>, region: Layer<Bool>) -> Bool {
  every cell in 0..cell_count {
    if region[cell] { not solid[cell] and is_surrounded(solid, region, cell) }
  }
}

// No basin that's cut off from the open sea has any of the reached cells in it.
spec fn stays_out_of_pools(solid: Layer<Bool>, reached: Layer<Bool>) -> Bool {
  every pool: Layer<Bool> {
    if is_basin(solid, pool) and not pool[open_sea] {
      every cell in 0..cell_count { not (pool[cell] and reached[cell]) }
    }
  }
}

// The reached cells are the open sea's basin, with nothing left out and nothing added.
pub spec fn is_reach(solid: Layer<Bool>, reached: Layer<Bool>) -> Bool {
  reached[open_sea] == not solid[open_sea]
    and is_basin(solid, reached)
    and stays_out_of_pools(solid, reached)
}

// A channel is a chain of cells of water, side by side, from the open sea to `end`.
pub spec fn is_channel(solid: Layer<Bool>, channel: [Cell], end: Cell) -> Bool {
  channel.size > 0
    and channel[0] == open_sea
    and channel[channel.size - 1] == end
    and (every cell in channel { not solid[cell] })
    and every at in 1..channel.size { share_a_side(channel[at - 1], channel[at]) }
}

pub fn flood(solid: Layer<Bool>) -> Layer<Bool> {
  claim is_reach(solid, result)

  var reached: Layer<Bool> = List.filled(cell_count, false)
  if solid[open_sea] { return reached }
  reached[open_sea] = true
  var frontier: List<Cell> = [open_sea]
  while frontier.pop() is some(cell) {
    // All that has been reached so far is water that's joined to the open sea.
    invariant is_under_way(solid, reached, frontier)

    // Only a cell on the frontier can have water beside it that hasn't been reached.
    invariant every done in 0..cell_count {
      if reached[done] { frontier.has(done) or is_surrounded(solid, reached, done) }
    }

    around = neighbors(cell)
    for at, next in around {
      invariant is_under_way(solid, reached, frontier) and reached[cell]
      invariant every seen in around[..at] { reached[seen] or solid[seen] }
      invariant every done in 0..cell_count {
        if reached[done] and done != cell {
          frontier.has(done) or is_surrounded(solid, reached, done)
        }
      }

      if solid[next] or reached[next] { continue }
      reached[next] = true
      frontier.push(next)
    }
  }

  reached
}

spec fn is_under_way(solid: Layer<Bool>, reached: Layer<Bool>, frontier: [Cell]) -> Bool {
  reached[open_sea]
    and (every cell in frontier { reached[cell] })
    and (every cell in 0..cell_count { not (reached[cell] and solid[cell]) })
    and stays_out_of_pools(solid, reached)
}

// At the edge of the grid, a cell stands in for the neighbor that it lacks.
fn neighbors(cell: Cell) -> [Cell; 4] {
  claim every next in result { next == cell or share_a_side(cell, next) }
  claim every next in 0..cell_count {
    if share_a_side(cell, next) { result.has(next) }
  }

  [
    if cell % width > 0 { cell - 1 } else { cell },
    if cell % width < width - 1 { cell + 1 } else { cell },
    if cell >= width { cell - width } else { cell },
    if cell + width < cell_count { cell + width } else { cell },
  ]
}
