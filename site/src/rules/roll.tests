import ./chart { Chart }
import ./chords { Ear }
import ./looper { Looper }
import ./organ { Organ }
import ./paddle { Paddle }
import ./places { Place }
import ./point { Point }

test "a lap is written over the last one, and no further than the playhead" {
  var roll = Roll.blank()
  for playhead in [0, 2, 4, 100, 958] { roll.write(Loop {}, playhead, [:f3, :a3], none) }
  roll.write(Loop {}, 102, [:f3, :a3, :c4], :f_major)
  expect roll.spans(:f3) == [(0, 6), (100, 104), (958, 960)] and roll.spans(:c4) == [(102, 104)]
  expect roll.chords() == [(102, :f_major)] and roll.spans(:d3).is_empty()

  for playhead in [2, 102] { roll.write(Loop {}, playhead, [], none) }
  expect roll.spans(:f3) == [(0, 2), (4, 6), (100, 102), (958, 960)] and roll.chords().is_empty()
}

// The page's own tests play the first laps of this, and would take minutes over forty.
test "the fortieth lap has F and C just where the first has them, and no other chord" {
  set_time_limit(120s)
  setting = Place.open_harbor.setting()
  var organ = Organ.calm(Chart(setting.pieces)), paddle = Paddle(setting.floats), ear = Ear()
  var looper = Looper.stopped(setting.floats, Loop {}), roll = Roll.blank()
  looper.set_recording(true)
  for tick in 0..40 * 480 {
    for (x, began) in [(53.0, 0), (89.0, 252)] {
      if not (began <= tick < began + 48 and (tick - began) % 6 == 0) { continue }
      if tick == began { paddle.carry_to(Point { x, y: 55.0 }) }
      paddle.drag_to(Point { x, y: 52.5 - 2.5 * F64((tick - began) / 6) }, 6)
      if tick == began {
        expect looper.begin_push(paddle, true)
      } else {
        looper.follow_drag(paddle)
      }
    }

    looper.tick(edit organ)
    paddle.tick(edit organ)
    organ.tick()
    sounding = organ.sounding()
    chord = if ear.hear(sounding) { Chord.made_by(sounding) } else { none }
    roll.write(looper.kept, looper.playhead else panic("it's playing"), sounding, chord)
    if tick % 480 < 479 { continue }

    named = roll.chords().map(((part, it)) => (it.symbol, looper.kept.seconds_at(part)))
    expect named.all(((symbol, _)) => symbol is "F" | "C")
    for (wanted, time) in [("F", 2.5), ("C", 6.7)] {
      expect named.any(((symbol, at)) => symbol == wanted and at.is_near(time, 0.2))
    }
  }
}
