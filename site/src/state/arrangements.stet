// Keeps each place's pieces in the browser, as the player left them.
import json { Json }
import storage
import ../rules/pieces { Piece }
import ../rules/places { Place }

data Arrangement { pieces: List<Piece> }
Arrangement is Json

fn as_given(place: Place) -> Arrangement { Arrangement { pieces: place.setting().pieces } }

// This never gives none, since a slot would then go on showing the last pieces that it could read.
fn read_study(study: Place, text: Str) -> Arrangement? {
  stored = json.try_decode<Arrangement>(text) else return as_given(study)
  Arrangement { pieces: study.restored(stored.pieces) }
}

// Each place has a slot of its own, so that neither a save nor damaged text can touch another's
// pieces. They're written out because a slot can't change its key, or be kept in a list.
pub helper slots(on.outside_change: Place) {
  live open_harbor = storage.slot(
    "harbor",
    as_given(:open_harbor),
    on.outside_change: on.outside_change(:open_harbor),
  )

  live first_breath = storage.slot(
    "study/first_breath",
    as_given(:first_breath),
    from_text: read_study(:first_breath, _),
    on.outside_change: on.outside_change(:first_breath),
  )

  live unstopped = storage.slot(
    "study/unstopped",
    as_given(:unstopped),
    from_text: read_study(:unstopped, _),
    on.outside_change: on.outside_change(:unstopped),
  )

  live missing_third = storage.slot(
    "study/missing_third",
    as_given(:missing_third),
    from_text: read_study(:missing_third, _),
    on.outside_change: on.outside_change(:missing_third),
  )

  live bank_shot = storage.slot(
    "study/bank_shot",
    as_given(:bank_shot),
    from_text: read_study(:bank_shot, _),
    on.outside_change: on.outside_change(:bank_shot),
  )

  live burning_glass = storage.slot(
    "study/burning_glass",
    as_given(:burning_glass),
    from_text: read_study(:burning_glass, _),
    on.outside_change: on.outside_change(:burning_glass),
  )

  live octave = storage.slot(
    "study/octave",
    as_given(:octave),
    from_text: read_study(:octave, _),
    on.outside_change: on.outside_change(:octave),
  )

  pub fn get(place: Place) -> List<Piece> {
    match place {
      :open_harbor => @open_harbor.value.pieces
      :first_breath => @first_breath.value.pieces
      :unstopped => @unstopped.value.pieces
      :missing_third => @missing_third.value.pieces
      :bank_shot => @bank_shot.value.pieces
      :burning_glass => @burning_glass.value.pieces
      :octave => @octave.value.pieces
    }
  }

  pub fn set(place: Place, pieces: [Piece]) {
    arrangement = Arrangement { pieces }
    match place {
      :open_harbor => @open_harbor.set(arrangement)
      :first_breath => @first_breath.set(arrangement)
      :unstopped => @unstopped.set(arrangement)
      :missing_third => @missing_third.set(arrangement)
      :bank_shot => @bank_shot.set(arrangement)
      :burning_glass => @burning_glass.set(arrangement)
      :octave => @octave.set(arrangement)
    }
  }
}
