// The organ's pipes, and the rule for when one sounds.
import ./grid { Cell }

// The pipes from left to right. Each is a third above the last, so any three in a row make a chord.
//
// `response` is how much of the gap to the water outside a pipe closes in a tick, and `threshold`
// is in levels a tick. The low pipes are sluggish, and want a swell. The high ones follow chop too.
pub table Pipe | letter: Str | octave: Int | response: F64 | threshold: F64 {
  d3           | "D"         | 3           | 0.040         | 0.0096
  f3           | "F"         | 3           | 0.047         | 0.0103
  a3           | "A"         | 3           | 0.055         | 0.0112
  c4           | "C"         | 4           | 0.064         | 0.0118
  e4           | "E"         | 4           | 0.075         | 0.0123
  g4           | "G"         | 4           | 0.088         | 0.0126
  b4           | "B"         | 4           | 0.103         | 0.0131
  d5           | "D"         | 5           | 0.120         | 0.0134
}

pub const pipe_count = 8
pub const spacing = 18

// Each pipe opens at the back of an inlet that's cut into the sea wall.
pub const inlet_width = 6
pub const inlet_top = 2

// A pipe's one note, as MIDI numbers them. Nothing else has a say in its pitch.
pub table Pipe.key(self) -> Int {
  :d3 => 50
  :f3 => 53
  :a3 => 57
  :c4 => 60
  :e4 => 64
  :g4 => 67
  :b4 => 71
  :d5 => 74
}

// No two openings share a note, and the notes rise from left to right.
claim every left: Pipe {
  every right: Pipe { (Int(left) < Int(right)) == (left.key() < right.key()) }
}

// No two pipes share an opening.
claim every one: Pipe {
  every other: Pipe {
    one == other or (one.middle() - other.middle()).abs() > inlet_width
  }
}

// Water that's still or falling is never enough.
claim every pipe: Pipe { pipe.threshold > 0.0 }

pub fn Pipe.note(self) -> Text { "{@letter}{@octave}" }
pub fn Pipe.hertz(self) -> F64 { 440.0 * (F64(@key() - 69) / 12.0).exp2() }

// The grid line that runs through the middle of the pipe's opening.
pub fn Pipe.middle(self) -> Int { 17 + spacing * Int(self) }

// The cells along the back of the pipe's inlet, from the middle outward.
pub fn Pipe.opening(self) -> [Cell; inlet_width] {
  claim every cell in 0..grid.cell_count {
    result.has(cell) == (cell / grid.width == inlet_top and -3 <= cell % grid.width - @middle() < 3)
  }

  middle = grid.cell_at(@middle(), inlet_top)
  [middle, middle - 1, middle + 1, middle - 2, middle + 2, middle - 3]
}

// The water in one pipe, now and a tick ago.
pub data Column { level: F64 = 0.0, last_level: F64 = 0.0 }

pub fn Column.rise(self) -> F64 { @level - @last_level }

// The column a tick later, when the water at the pipe's mouth is at this level.
pub fn Column.following(self, pipe: Pipe, outside: F64) -> Column {
  claim identical(result.last_level, @level)

  // The water in a pipe never rises unless the water outside is higher.
  claim if -100.0 <= outside <= @level <= 100.0 { result.level <= @level + 1e-12 }

  Column { level: @level + (outside - @level) * pipe.response, last_level: @level }
}

// How hard a pipe is blown, from 0 for silence to 100.
pub type Breath = Int where 0 <= it <= 100

pub fn Pipe.breath(self, column: Column) -> Breath {
  claim (result > 0) == (column.level - column.last_level > @threshold)

  if not (column.rise() > @threshold) { return 0 }

  // It's loudest at three times the threshold.
  excess = (column.rise() / @threshold - 1.0) / 2.0
  (100.0 * excess.sqrt()).to_int_clamped(1, 100)
}
