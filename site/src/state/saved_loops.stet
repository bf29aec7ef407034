// Keeps each place's loop in the browser, as the player left it.
import json
import storage
import ../rules/loops { Loop }
import ../rules/places { Place }

// This never gives none, since a slot would then go on showing the last loop that it could read.
fn read_loop(place: Place, text: Str) -> Loop? {
  Loop.restored(json.try_decode<Loop>(text), place.setting().mooring)
}

// As with the pieces, each place has a slot of its own, and they have to be written out.
pub helper slots(on.outside_change: Place) {
  live open_harbor = storage.slot(
    "loop/open_harbor",
    Loop {},
    from_text: read_loop(:open_harbor, _),
    on.outside_change: on.outside_change(:open_harbor),
  )

  live first_breath = storage.slot(
    "loop/first_breath",
    Loop {},
    from_text: read_loop(:first_breath, _),
    on.outside_change: on.outside_change(:first_breath),
  )

  live unstopped = storage.slot(
    "loop/unstopped",
    Loop {},
    from_text: read_loop(:unstopped, _),
    on.outside_change: on.outside_change(:unstopped),
  )

  live missing_third = storage.slot(
    "loop/missing_third",
    Loop {},
    from_text: read_loop(:missing_third, _),
    on.outside_change: on.outside_change(:missing_third),
  )

  live bank_shot = storage.slot(
    "loop/bank_shot",
    Loop {},
    from_text: read_loop(:bank_shot, _),
    on.outside_change: on.outside_change(:bank_shot),
  )

  live burning_glass = storage.slot(
    "loop/burning_glass",
    Loop {},
    from_text: read_loop(:burning_glass, _),
    on.outside_change: on.outside_change(:burning_glass),
  )

  live octave = storage.slot(
    "loop/octave",
    Loop {},
    from_text: read_loop(:octave, _),
    on.outside_change: on.outside_change(:octave),
  )

  pub fn get(place: Place) -> Loop {
    match place {
      :open_harbor => @open_harbor.value
      :first_breath => @first_breath.value
      :unstopped => @unstopped.value
      :missing_third => @missing_third.value
      :bank_shot => @bank_shot.value
      :burning_glass => @burning_glass.value
      :octave => @octave.value
    }
  }

  pub fn set(place: Place, kept: Loop) {
    match place {
      :open_harbor => @open_harbor.set(kept)
      :first_breath => @first_breath.set(kept)
      :unstopped => @unstopped.set(kept)
      :missing_third => @missing_third.set(kept)
      :bank_shot => @bank_shot.set(kept)
      :burning_glass => @burning_glass.set(kept)
      :octave => @octave.set(kept)
    }
  }
}
