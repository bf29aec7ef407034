import ./paddle { Stance }
import ./places { Place }
import ./point { Point }

fn stroke_at(moment: Part) -> KeptStroke {
  place = Point { x: F64(moment), y: 50.0 }
  KeptStroke { moment, gesture: Gesture { start: Stance { position: place }, hands: [place] } }
}

fn times(kept: Loop) -> List<F64> { kept.strokes.map(stroke => kept.seconds_at(stroke.moment)) }

test Nudge.applied_to {
  :earlier, 504 => 480
  :earlier, 480 => 420
  :earlier, 1   => 0
  :earlier, 0   => 900
  :later, 504   => 540
  :later, 480   => 540
  :later, 900   => 0
  :later, 959   => 0
}

test "each edit changes just what it names" {
  var kept = Loop { strokes: [stroke_at(0), stroke_at(504)] }
  expect times(kept) == [0.0, 4.2]
  kept = kept.edited(:nudge(1, :earlier)).edited(:nudge(0, :earlier))
  expect times(kept) == [7.5, 4.0]
  kept = kept.edited(:set_lap(16))
  expect times(kept) == [15.0, 8.0]
  expect times(kept.edited(:remove(0))) == [8.0] and times(kept.edited(:remove(1))) == [15.0]
  expect kept.edited(:clear) == Loop { seconds: 16 }
}

// A stroke that starts at the first of these places across, and goes toward the wall by the others.
fn stroke_through(across: [F64], moment: Part = 0) -> KeptStroke {
  path = List.filled_by(across.size, at => Point { x: across[at], y: 60.0 - F64(at) })
  start = Stance { position: path[0], choppiness: 0.25, phase: 1.5 }
  KeptStroke { moment, gesture: Gesture { start, hands: path[1..].list() } }
}

test "Lower and Higher move the whole of one stroke by 18 cells, and nothing else" {
  other = stroke_through([53.0, 53.0])
  kept = Loop {
    seconds: 4,
    strokes: [other, stroke_through([50.0, 52.5, 70.0], moment: 504), other],
  }

  (way, across) = each((Shift.lower, [32.0, 34.5, 52.0]), (Shift.higher, [68.0, 70.5, 88.0]))
  expect kept.edited(:shift(1, way))
    == Loop { seconds: 4, strokes: [other, stroke_through(across, moment: 504), other] }
}

fn can_shift(across: [F64], way: Shift) -> Bool {
  kept = Loop { strokes: [stroke_through(across)] }
  kept.edited_inside(:shift(0, way), Place.bank_shot.setting().floats) is not none
}

// Study 4's floats run from 104 to 157.
test "a stroke may be moved right up to the floats, but no part of it past them" {
  expect can_shift([122.0, 139.0], :lower) and can_shift([122.0, 139.0], :higher)
  expect can_shift([130.0], :higher) and not can_shift([140.0], :higher)
  for at in 0..3 {
    var across = [130.0, 130.0, 130.0]
    across[at] = 121.999
    expect not can_shift(across, :lower) and can_shift(across, :higher)
    across[at] = 139.001
    expect can_shift(across, :lower) and not can_shift(across, :higher)
  }
}

test "a lap takes its seconds, and a stroke is due at its fraction of each" {
  (seconds, expected) = each((4, [126, 366]), (8, [252, 732]), (16, [505, 1465]))
  kept = Loop { seconds }
  var playhead: Part = 0, due = List<Int>()
  for tick in 0..2 * 60 * seconds {
    if kept.is_due(505, playhead) { due.push(tick) }
    playhead = kept.after(playhead)
  }

  expect due == expected and playhead == 0
}

test "however the lap is changed on the way round, each stroke is due just once" (
  changes: List<Lap>,
  moment: Part,
) {
  var playhead: Part = 0, ticks = 0, times_due = 0
  while ticks == 0 or playhead != 0 {
    kept = Loop { seconds: (changes + laps)[ticks % (changes.size + laps.size)] }
    if kept.is_due(moment, playhead) { times_due += 1 }
    playhead = kept.after(playhead)
    ticks += 1
  }

  expect times_due == 1
}
