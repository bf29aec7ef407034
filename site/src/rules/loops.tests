import ./paddle { Stance }
import ./point { Point }

fn stroke_at(moment: Part) -> KeptStroke {
  place = Point { x: F64(moment), y: 50.0 }
  KeptStroke { moment, gesture: Gesture { start: Stance { position: place }, hands: [place] } }
}

fn times(kept: Loop) -> List<F64> { kept.strokes.map(stroke => kept.seconds_at(stroke.moment)) }

test Nudge.applied_to {
  :earlier, 504 => 480
  :earlier, 480 => 420
  :earlier, 1   => 0
  :earlier, 0   => 900
  :later, 504   => 540
  :later, 480   => 540
  :later, 900   => 0
  :later, 959   => 0
}

test "each edit changes just what it names" {
  var kept = Loop { strokes: [stroke_at(0), stroke_at(504)] }
  expect times(kept) == [0.0, 4.2]
  kept = kept.edited(:nudge(1, :earlier)).edited(:nudge(0, :earlier))
  expect times(kept) == [7.5, 4.0]
  kept = kept.edited(:set_lap(16))
  expect times(kept) == [15.0, 8.0]
  expect times(kept.edited(:remove(0))) == [8.0] and times(kept.edited(:remove(1))) == [15.0]
  expect kept.edited(:clear) == Loop { seconds: 16 }
}

test "a lap takes its seconds, and a stroke is due at its fraction of each" {
  (seconds, expected) = each((4, [126, 366]), (8, [252, 732]), (16, [505, 1465]))
  kept = Loop { seconds }
  var playhead: Part = 0, due = List<Int>()
  for tick in 0..2 * 60 * seconds {
    if kept.is_due(505, playhead) { due.push(tick) }
    playhead = kept.after(playhead)
  }

  expect due == expected and playhead == 0
}

test "however the lap is changed on the way round, each stroke is due just once" (
  changes: List<Lap>,
  moment: Part,
) {
  var playhead: Part = 0, ticks = 0, times_due = 0
  while ticks == 0 or playhead != 0 {
    kept = Loop { seconds: (changes + laps)[ticks % (changes.size + laps.size)] }
    if kept.is_due(moment, playhead) { times_due += 1 }
    playhead = kept.after(playhead)
    ticks += 1
  }

  expect times_due == 1
}
