// Where the player is, and what they've achieved, which the browser keeps between visits.
import json { Json }
import storage
import ../rules/chart { Chart }
import ../rules/chords { Chord }
import ../rules/pipes { Pipe }
import ../rules/places { Place }

data Achievements { solved: List<Place> = [], chords: List<Chord> = [] }
Achievements is Json

live saved = storage.slot("achievements", Achievements {})

pub var place = Place.open_harbor
pub var shows_hint = false

// Whether the study has been solved since the player came to it this time.
pub var has_just_solved = false

pub live setting = @place.setting()
pub live solved = @saved.value.solved
pub live chords = @saved.value.chords

pub fn arrive_at(next: Place) {
  (@place, @shows_hint, @has_just_solved) = (next, false, false)
}

pub fn toggle_hint() { @shows_hint = not @shows_hint }

// Call this when some pipes have sounded together for long enough to count.
pub fn note_heard(pipes: [Pipe], chart: Chart) {
  if Chord.made_by(pipes) is some(chord) and not @chords.has(chord) {
    @saved.change(it => it.chords.push(chord))
  }

  if not @place.is_solved_by(pipes, chart) { return }
  (@has_just_solved, @shows_hint) = (true, false)
  study = @place
  @saved.change(it => if not it.solved.has(study) { it.solved.push(study) })
}
