import ./chart { Chart }
import ./helpers { anywhere }
import ./organ { Organ }
import ./paddle { Paddle }
import ./pieces { Piece }
import ./point { Point }

test Chord.made_by {
  [:d3, :f3, :a3]      => :d_minor
  [:f3, :a3, :d5]      => :d_minor
  [:d3, :f3, :a3, :d5] => :d_minor
  [:c4, :e4, :g4]      => :c_major
  [:f3, :g4, :b4, :d5] => :g_7
  [:c4, :g4]           => none
  [:d3, :c4, :e4, :g4] => none
  []                   => none
}

test "each chord has the intervals that its name says" {
  chord = each(Chord.all)
  keys = chord.letters.bytes
    .filter_map(letter => Pipe.all.first_where(pipe => pipe.letter.has(letter)))
    .map(pipe => pipe.key())
  expect chord.symbol[0] == chord.letters[0] and chord.label[0] == chord.letters[0]
  expect (chord.symbol[1..], chord.label[2..])
    == match keys.map(key => (key - keys[0]).floor_mod(12))[..] {
      [0, 4, 7] => ("", "major")
      [0, 3, 7] => ("m", "minor")
      [0, 4, 7, 11] => ("maj7", "major seventh")
      [0, 3, 7, 10] => ("m7", "minor seventh")
      [0, 4, 7, 10] => ("7", "seventh")
      else => panic("that's no chord")
    }
}

fn times_heard(edit ear: Ear, sounding: [Pipe], ticks: Int) -> Int {
  var times = 0
  for _ in 0..ticks {
    if ear.hear(sounding) { times += 1 }
  }

  times
}

test "a chord is heard once, and only if it lasts without a break" {
  var ear = Ear()
  expect times_heard(edit ear, [], 30) == 0
  expect times_heard(edit ear, [:c4, :e4], 7) == 0
  expect times_heard(edit ear, [:c4, :e4, :g4], 7) == 0
  expect times_heard(edit ear, [:c4, :e4], 7) == 0
  expect times_heard(edit ear, [:c4, :e4], 1) == 1
  expect times_heard(edit ear, [:c4, :e4], 30) == 0
}

// Pushes swells straight at the wall, each as (tick, x, y), and lists the chords that are heard.
fn chords_from(pieces: [Piece], pushes: [(Int, F64, F64)]) -> List<Chord> {
  var organ = Organ.calm(Chart(pieces)), paddle = Paddle(anywhere), ear = Ear()
  var heard = List<Chord>()
  for tick in 0..400 {
    for (at, x, y) in pushes {
      if at == tick { paddle.stroke(Point { x, y }, 0.0, :swell) }
    }

    paddle.tick(edit organ)
    organ.tick()
    if ear.hear(organ.sounding()) and Chord.made_by(organ.sounding()) is some(chord) {
      heard.push(chord)
    }
  }

  heard
}

test "each triad in the book can be played, by a swell at its middle pipe" {
  at = each(0..6)
  expect chords_from([], [(0, F64(Pipe.all[at + 1].middle()), 40.0)]).has(Chord.all[at])
}

test "five of the sevenths can be played, by a swell that a sandbank flattens" {
  at = each(0..5)
  x = Pipe.all[at + 1].middle() + 8
  sandbank = Piece { kind: :sandbank, x, y: 72, turn: 90 }
  expect chords_from([sandbank], [(0, F64(x), 62.0)]).has(Chord.all[6 + at])
}

test "the G seventh can be played, by two swells that arrive together" {
  stopper = Piece { kind: :boulder, x: Pipe.a3.middle(), y: 6 }
  expect chords_from([stopper], [(0, 30.0, 70.0), (110, 125.0, 32.0)]).has(:g_7)
}
