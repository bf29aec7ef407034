// The organ joins the sea to the water in its pipes.
import ./chart { Chart }
import ./grid { Cell }
import ./pipes { Breath, Column, Pipe, pipe_count }
import ./point { Point }
import ./sea { Sea }

pub type Organ { pub readonly sea: Sea, columns: [Column; pipe_count] }
  // The water in a pipe that's walled off is at rest.
  claim every pipe: Pipe {
    @sea.chart.can_reach(pipe) or identical(@columns[Int(pipe)], Column {})
  }

pub fn Organ.calm(take chart: Chart) -> Organ {
  claim identical(result.sea, Sea.calm(chart))
  claim every pipe: Pipe { identical(result.column(pipe), Column {}) }
  claim every pipe: Pipe { result.breath(pipe) == 0 }

  Organ { sea: Sea.calm(chart), columns: [Column {}; pipe_count] }
}

pub fn Organ.column(self, pipe: Pipe) -> Column { @columns[Int(pipe)] }

pub fn Organ.breath(self, pipe: Pipe) -> Breath {
  claim (result > 0) == (@column(pipe).level - @column(pipe).last_level > pipe.threshold)

  // A pipe that's reported as unreachable is never heard.
  claim if not @sea.chart.can_reach(pipe) { result == 0 }

  pipe.breath(@column(pipe))
}

// A breath for each pipe, from left to right.
pub fn Organ.breaths(self) -> List<Breath> {
  claim result.size == pipe_count and every pipe: Pipe { result[Int(pipe)] == @breath(pipe) }

  Pipe.all.map(pipe => @breath(pipe))
}

// The pipes that are sounding, from the lowest up.
pub fn Organ.sounding(self) -> List<Pipe> {
  claim every pipe: Pipe { result.has(pipe) == (@breath(pipe) > 0) }

  Pipe.all.filter(pipe => @breath(pipe) > 0)
}

pub fn Organ.tick(edit self) {
  claim @sea.is_a_tick_after(old @sea)

  // A pipe's rise is always measured over the latest tick.
  claim every pipe: Pipe { identical(@column(pipe).last_level, old @column(pipe).level) }

  // It follows the water at its own opening, and nowhere else.
  claim every pipe: Pipe {
    if @sea.chart.mouth(pipe) is some(mouth) {
      identical(@column(pipe), (old @column(pipe)).following(pipe, @sea.level[mouth]))
    }
  }

  @sea.tick()
  for pipe in Pipe.all {
    mouth = @sea.chart.mouth(pipe) else continue
    @columns[Int(pipe)] = @columns[Int(pipe)].following(pipe, @sea.level[mouth])
  }
}

pub fn Organ.rechart(edit self, take chart: Chart) {
  claim identical(@sea.chart, chart) and @sea.is_recharted_from(old @sea)
  claim every pipe: Pipe {
    if chart.can_reach(pipe) { identical(@column(pipe), old @column(pipe)) }
  }

  // If a pipe were shut in during a trough, its water would rise to rest, and sound.
  for pipe in Pipe.all {
    if not chart.can_reach(pipe) { @columns[Int(pipe)] = Column {} }
  }

  @sea.rechart(chart)
}

pub fn Organ.stir(edit self, cell: Cell, height: F64, heading: Point, share: F64) {
  claim @sea.is_same_except_at(old @sea, cell) and identical(@columns, old @columns)

  @sea.stir(cell, height, heading, share)
}

// Nothing but the water's levels and flows has changed.
pub spec fn Organ.is_only_stirred_from(self, before: Organ) -> Bool {
  identical(@sea.chart, before.sea.chart) and identical(@columns, before.columns)
}
