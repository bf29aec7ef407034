// How each place's loop is kept in the browser.
import json
import ../rules/loops { Loop }
import ../rules/places { Place }
import ./place_slots { Form }

pub const form = Form { key: key_of, default: empty_loop, from_text: read_loop }

fn key_of(place: Place) -> Text { "loop/{place.name}" }
fn empty_loop(_: Place) -> Loop { Loop {} }

// This never gives none, since a slot would then go on showing the last loop that it could read.
fn read_loop(place: Place, text: Str) -> Loop? {
  Loop.restored(json.try_decode<Loop>(text), place.setting().floats)
}
