import ./chart { Chart }
import ./chords { Ear }

test "each of the sea's swells sounds a chord around the pipe that it's aimed at" {
  var organ = Organ.calm(Chart([])), ear = Ear()
  var aimed_at = List<Pipe>()
  for tick in 0..9 * ticks_between_swells + 100 {
    roll_in(edit organ, tick)
    organ.tick()
    if not ear.hear(organ.sounding()) or organ.sounding().size < 3 { continue }

    // A swell takes about 330 ticks to get to the wall, by when the next has begun.
    swell = (tick - 330) / ticks_between_swells
    if swell == aimed_at.size and organ.sounding().has(tune[swell % tune.size]) {
      aimed_at.push(tune[swell % tune.size])
    }
  }

  expect aimed_at == tune
}
