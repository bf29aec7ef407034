// The pipe that's selected, and what has been found out about how to reach it.
import worker
import ../rules/chart { Chart }
import ../rules/grid { Layer }
import ../rules/light { Light }
import ../rules/paddle { Manner }
import ../rules/pipes { Pipe }
import ../rules/spots { Spot }
import ../rules/trace { Trace }
import ./harbor
import ./layout
import ./progress
import ./speaker

// The traced wave runs this many times as fast as real ones.
const hurry = 6

pub var pipe: Pipe? = none
pub var manner = Manner.swell

// The traced wave, for as long as it's spreading, and the light that it leaves behind.
pub var spreading: Layer<F64>? = none
pub var light: Light? = none

// This is none until the trace has finished.
pub var best_spots: List<Spot>? = none

live floats = progress.setting.floats

// Choosing the pipe that's already selected lets go of it.
pub fn choose(chosen: Pipe?) {
  @pipe = if chosen == @pipe { none } else { chosen }
}

pub fn set_manner(chosen: Manner) { @manner = chosen }

pub fn push_from(spot: Spot) {
  speaker.wake()
  harbor.stroke(spot.stroke.end(), spot.stroke.degrees, @manner)
}

task follow_pipe {
  restart on @pipe, @manner, @floats, layout.pieces

  (@spreading, @light, @best_spots) = (none, none, none)
  (traced_pipe, traced_manner, traced_floats) = (@pipe else return, @manner, @floats)
  pieces = layout.pieces
  var trace = Trace(Chart(pieces), traced_pipe, traced_manner)
  while not trace.is_finished() {
    before = harbor.ticks
    await until harbor.ticks != before
    trace.advance(hurry * (harbor.ticks - before))
    @spreading = trace.sea.level
  }

  lit = Light(trace, traced_floats)
  (@spreading, @light) = (none, lit)

  // Trying the strokes takes a moment, so it's kept off this thread if it can be.
  found = await worker.run(() => spots.best(pieces, lit, traced_floats, traced_pipe, traced_manner))
  @best_spots = found else spots.best(pieces, lit, traced_floats, traced_pipe, traced_manner)
}
