// What the pipes did over the latest lap. The playhead writes over the lap before as it goes.
import ./chords { Chord }
import ./loops { Loop, Part, parts }
import ./pipes { Pipe }

// `chord` is named at the part in which these pipes had sounded for long enough to count.
data Heard { pipes: List<Pipe> = [], chord: Chord? = none }

pub type Roll { heard: List<Heard> } where heard.size == parts

pub fn Roll.blank() -> Roll { Roll { heard: List.filled(parts, Heard {}) } }

// Call this after each tick, with where the playhead has got to.
pub fn Roll.write(edit self, kept: Loop, playhead: Part, sounding: [Pipe], chord: Chord?) {
  claim every part in 0..parts {
    if kept.is_due(part, playhead) {
      @heard[part].pipes == sounding
        and @heard[part].chord == if part == playhead { chord } else { none }
    } else {
      @heard[part] == (old @heard)[part]
    }
  }

  for part in playhead..kept.tick_end(playhead) {
    @heard[part] = Heard { pipes: sounding, chord: if part == playhead { chord } else { none } }
  }
}

// The stretches in which a pipe sounded, each from one part up to another.
pub fn Roll.spans(self, pipe: Pipe) -> List<(Int, Int)> {
  var spans = List<(Int, Int)>()
  for part, heard in @heard {
    if not heard.pipes.has(pipe) { continue }
    if edit spans.last() is some(last) and last.1 == part {
      last.1 += 1
    } else {
      spans.push((part, part + 1))
    }
  }

  spans
}

pub fn Roll.chords(self) -> List<(Part, Chord)> {
  var named = List<(Part, Chord)>()
  for part in 0..parts {
    if @heard[part].chord is some(chord) { named.push((part, chord)) }
  }

  named
}
