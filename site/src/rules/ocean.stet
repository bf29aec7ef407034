// The swells that roll in from the open sea, when it's left to play by itself.
import math { pi, tau }
import ./grid
import ./organ { Organ }
import ./pipes { Pipe }
import ./point { Point }
import ./sea { Sea }

// Each swell is aimed at one of these in turn, which walks through C, A minor, F, G and so on.
const tune: List<Pipe> = [:e4, :c4, :a3, :b4, :e4, :g4, :f3, :b4]

const ticks_between_swells = 210
const ticks_in_a_swell = 130

// How far a swell's crest reaches on each side of its middle, in cells.
const half_breadth = 44.0

// Call this at each tick, counting from when the sea began to play.
pub fn roll_in(edit organ: Organ, tick: Size) {
  // It stirs only the open sea, where no piece lies, so its swells have to travel into the harbor.
  claim is_same_inshore(organ.sea, old organ.sea)

  spec before = organ.sea
  share = F64(tick % ticks_between_swells) / F64(ticks_in_a_swell)
  if share >= 1.0 { return }
  aim = F64(tune[tick / ticks_between_swells % tune.size].middle())

  // A shallow trough goes ahead of the crest.
  height = -0.95 * (pi * share).sin() * (tau * share).sin()
  for column in 0..grid.width {
    invariant is_same_inshore(organ.sea, before)

    nearness = max(1.0 - ((F64(column) - aim) / half_breadth).powi(2), 0.0).powi(2)
    for row in grid.shown_rows..grid.shown_rows + 3 {
      organ.stir(grid.cell_at(column, row), height * nearness, Point.toward(0.0), 0.5 * nearness)
    }
  }
}

spec fn is_same_inshore(sea: Sea, before: Sea) -> Bool {
  every cell in 0..grid.shown_rows * grid.width { sea.is_same_at(before, cell) }
}
