// Keeps a value for each place in the browser. Each has a slot of its own, so that neither a save
// nor damaged text can touch another's.
import json { Json }
import storage
import ../rules/places { Place }

// How one kind of value is stored. If `from_text` gives none for what another tab has stored, the
// place keeps the last value that it could read, and only has its default after a reload.
pub data Form<T> {
  key: fn(Place) -> Text,
  default: fn(Place) -> T,
  from_text: fn(Place, Str) -> T?,
}

// The places are written out because a slot can't change its key, or be kept in a list, returned or
// handed to a closure. The compiler asks for a new place in both matches.
pub helper slots<T: Json + Copy + Owned>(form: Form<T>, on.outside_change: Place) {
  live open_harbor = slot_for(:open_harbor, form, on.outside_change: on.outside_change(value))
  live first_breath = slot_for(:first_breath, form, on.outside_change: on.outside_change(value))
  live unstopped = slot_for(:unstopped, form, on.outside_change: on.outside_change(value))
  live missing_third = slot_for(:missing_third, form, on.outside_change: on.outside_change(value))
  live bank_shot = slot_for(:bank_shot, form, on.outside_change: on.outside_change(value))
  live burning_glass = slot_for(:burning_glass, form, on.outside_change: on.outside_change(value))
  live octave = slot_for(:octave, form, on.outside_change: on.outside_change(value))

  pub fn get(place: Place) -> T {
    match place {
      :open_harbor => @open_harbor.get()
      :first_breath => @first_breath.get()
      :unstopped => @unstopped.get()
      :missing_third => @missing_third.get()
      :bank_shot => @bank_shot.get()
      :burning_glass => @burning_glass.get()
      :octave => @octave.get()
    }
  }

  pub fn set(place: Place, changed: T) {
    match place {
      :open_harbor => @open_harbor.set(changed)
      :first_breath => @first_breath.set(changed)
      :unstopped => @unstopped.set(changed)
      :missing_third => @missing_third.set(changed)
      :bank_shot => @bank_shot.set(changed)
      :burning_glass => @burning_glass.set(changed)
      :octave => @octave.set(changed)
    }
  }
}

helper slot_for<T: Json + Copy + Owned>(place: Place, form: Form<T>, on.outside_change: Place) {
  live slot = storage.slot(
    form.key(place),
    form.default(place),
    from_text: text => form.from_text(place, text),
    on.outside_change: on.outside_change(place),
  )

  pub fn get() -> T { @slot.value }
  pub fn set(changed: T) { @slot.set(changed) }
}
