// Traces a wave backward from a pipe.
//
// Waves take the same paths in both directions. So wherever a wave from the pipe's mouth arrives
// strongly, a push back the way that it came arrives strongly at the pipe.
import math { pi, tau }
import ./chart { Chart }
import ./grid { Layer, width }
import ./paddle { Manner }
import ./pipes { Pipe }
import ./sea { Sea, wave_speed }

// This is time enough for a wave to cross the harbor from corner to corner, with some to spare.
pub const ticks_to_trace = 660

pub type Trace {
  pub readonly pipe: Pipe,
  pub readonly manner: Manner,
  pub readonly sea: Sea,
  // For each cell, an arrow that's as long as the wave has ever been strong there, and that points
  // back the way that it came.
  pub readonly back_east: Layer<F64>,
  pub readonly back_south: Layer<F64>,
  strongest: Layer<F64>,
  ticks: Int = 0,
}

pub fn Trace.new(take chart: Chart, pipe: Pipe, manner: Manner) -> Trace {
  zeros = grid.zeros()
  Trace {
    pipe,
    manner,
    sea: Sea.calm(chart),
    back_east: zeros,
    back_south: zeros,
    strongest: zeros,
  }
}

pub fn Trace.is_finished(self) -> Bool {
  @ticks >= ticks_to_trace or not @sea.chart.can_reach(@pipe)
}

pub fn Trace.advance(edit self, ticks: Int) {
  // The wave starts at the pipe's own mouth, and gets anywhere else only as a real one would.
  claim before Sea.pour(_, cell, _) { (old @sea.chart).mouth(old @pipe) == cell }
  claim identical(@sea.chart, old @sea.chart) and @pipe == old @pipe

  mouth = @sea.chart.mouth(@pipe) else return
  for _ in 0..ticks {
    if @is_finished() { return }
    @sea.pour(mouth, pulse(@manner, @ticks))
    @sea.tick()
    @ticks += 1

    // A crest moves less than a cell in three ticks, so this misses none.
    if @ticks % 3 == 0 { @note_peaks() }
  }
}

// A short burst, like the push that's being traced. A pipe answers to the steep front of a swell,
// which is shorter than the whole of it.
fn pulse(manner: Manner, tick: Int) -> F64 {
  (cycles, length) = if manner == :swell { (1.0, 0.6) } else { (2.5, 2.5) }
  share = F64(tick) * wave_speed / (manner.wavelength * length)
  if share >= 1.0 { 0.0 } else { 5.0 * (pi * share).sin() * (tau * cycles * share).sin() }
}

fn Trace.note_peaks(edit self) {
  for cell in width..width * grid.shown_rows {
    if not @sea.chart.reached[cell] { continue }
    level = @sea.level[cell]
    east = (@sea.east[cell - 1] + @sea.east[cell]) / 2.0
    south = (@sea.south[cell - width] + @sea.south[cell]) / 2.0

    // A traveling wave is half level and half flow. A crest flows forward, and a trough backward.
    flow = (east * east + south * south).sqrt()
    strength = (level.abs() * @sea.speed_at(cell) + flow) / (2.0 * wave_speed)
    if strength <= @strongest[cell] or flow == 0.0 { continue }
    @strongest[cell] = strength
    @back_east[cell] = -level.sign() * strength * east / flow
    @back_south[cell] = -level.sign() * strength * south / flow
  }
}
