// Traces a wave backward from a pipe.
//
// Waves take the same paths in both directions. So wherever a wave from the pipe's mouth arrives
// strongly, a push back the way that it came arrives strongly at the pipe.
import math { pi, tau }
import ./chart { Chart }
import ./grid { Cell, Layer, cell_count, width }
import ./paddle { Manner }
import ./pipes { Pipe }
import ./point { Point }
import ./sea { Sea, wave_speed }

// This is time enough for a wave to cross the harbor from corner to corner, with some to spare.
pub const ticks_to_trace = 660

pub type Trace {
  pub readonly pipe: Pipe,
  pub readonly manner: Manner,
  pub readonly sea: Sea,
  // The strongest that the wave has been at each cell, and the way that it was going then.
  pub readonly strength: Layer<F64>,
  going_east: Layer<F64>,
  going_south: Layer<F64>,
  ticks: Int = 0,
}
  // Stone is never lit, and nor is water that's walled off.
  claim every cell in 0..cell_count { @sea.chart.reached[cell] or @strength[cell] == 0.0 }

pub fn Trace.new(take chart: Chart, pipe: Pipe, manner: Manner) -> Trace {
  Trace {
    pipe,
    manner,
    sea: Sea.calm(chart),
    strength: grid.zeros(),
    going_east: grid.zeros(),
    going_south: grid.zeros(),
  }
}

pub fn Trace.is_finished(self) -> Bool {
  @ticks >= ticks_to_trace or not @sea.chart.can_reach(@pipe)
}

pub fn Trace.advance(edit self, ticks: Int) {
  for _ in 0..ticks {
    if @is_finished() { return }
    @sea.pour(@pipe.mouth(), pulse(@manner, @ticks))
    @sea.tick()
    @ticks += 1

    // A crest moves less than a cell in three ticks, so this misses none.
    if @ticks % 3 == 0 { @note_peaks() }
  }
}

// A short burst, with the wavelength of the push that's being traced.
fn pulse(manner: Manner, tick: Int) -> F64 {
  (cycles, size) = if manner == :swell { (1.0, 6.0) } else { (2.5, 4.5) }
  share = F64(tick) * wave_speed / manner.wavelength / cycles
  if share >= 1.0 { 0.0 } else { size * (pi * share).sin() * (tau * cycles * share).sin() }
}

fn Trace.note_peaks(edit self) {
  for cell in width..width * grid.shown_rows {
    if not @sea.chart.reached[cell] { continue }
    level = @sea.level[cell]
    east = (@sea.east[cell - 1] + @sea.east[cell]) / 2.0
    south = (@sea.south[cell - width] + @sea.south[cell]) / 2.0

    // A traveling wave is half level and half flow, and the flow of a crest is the way that it
    // goes.
    strength = (level.abs() + (east * east + south * south).sqrt() / @sea.speed_at(cell)) / 2.0
    if strength <= @strength[cell] { continue }
    @strength[cell] = strength
    @going_east[cell] = east * level
    @going_south[cell] = south * level
  }
}

// The way to push at this cell, in degrees.
pub fn Trace.bearing(self, cell: Cell) -> F64 {
  Point { x: -@going_east[cell], y: -@going_south[cell] }.degrees()
}
