// Names the latest chord, in the sky above the pipes.
import ../rules/chords { Chord, notes_of }
import ../state/harbor

pub view Heard() {
  <p class="heard" class.ringing={harbor.organ.sounding() == harbor.last_heard}>
    if not harbor.last_heard.is_empty() {
      <strong>{Chord.made_by(harbor.last_heard)?.label else ""}</strong>
      " "
      <span>{notes_of(harbor.last_heard)}</span>
    }
  </p>
}
