// Names the chords that the pipes make together.
import json { Json }
import ./pipes { Pipe }

// A chord is its letters, in any octave and any order.
pub table Chord | label: Str        | symbol: Str | letters: Str {
  d_minor       | "D minor"         | "Dm"        | "DFA"
  f_major       | "F major"         | "F"         | "FAC"
  a_minor       | "A minor"         | "Am"        | "ACE"
  c_major       | "C major"         | "C"         | "CEG"
  e_minor       | "E minor"         | "Em"        | "EGB"
  g_major       | "G major"         | "G"         | "GBD"
  d_minor_7     | "D minor seventh" | "Dm7"       | "DFAC"
  f_major_7     | "F major seventh" | "Fmaj7"     | "FACE"
  a_minor_7     | "A minor seventh" | "Am7"       | "ACEG"
  c_major_7     | "C major seventh" | "Cmaj7"     | "CEGB"
  e_minor_7     | "E minor seventh" | "Em7"       | "EGBD"
  g_7           | "G seventh"       | "G7"        | "GBDF"
}

pub Chord is Json

pub fn Chord.made_by(pipes: [Pipe]) -> Chord? {
  Chord.all.first_where(chord => {
    pipes.all(pipe => chord.letters.contains(pipe.letter))
      and chord.letters.bytes.all(letter => pipes.any(pipe => pipe.letter.has(letter)))
  })
}

pub fn notes_of(pipes: [Pipe]) -> Text { pipes.map(pipe => pipe.note()).join(" ") }

// Pipes that only overlap in passing aren't a chord. This is a little over an eighth of a second.
const ticks_to_count = 8

// Listens to the organ, one tick after another.
pub type Ear { sounding: List<Pipe> = [], ticks_together: Int = 0 }

pub fn Ear.new() -> Ear { Ear {} }

// Returns true once for each group of pipes, when they have sounded together, alone, for long
// enough.
pub fn Ear.hear(edit self, sounding: [Pipe]) -> Bool {
  claim @sounding == sounding
  claim @ticks_together == if sounding == old @sounding { old @ticks_together + 1 } else { 1 }
  claim result == (@ticks_together == 8 and sounding.size > 0)

  if sounding != @sounding { self = Ear { sounding } }
  @ticks_together += 1
  @ticks_together == ticks_to_count and not sounding.is_empty()
}
