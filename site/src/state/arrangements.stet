// How each place's pieces are kept in the browser.
import json { Json }
import ../rules/pieces { Piece }
import ../rules/places { Place }
import ./place_slots { Form }

pub data Arrangement { pieces: List<Piece> }
pub Arrangement is Json

pub const form = Form { key: key_of, default: as_given, from_text: read_pieces }

// The open harbor was saved before the studies were, and keeps the key that it had then.
fn key_of(place: Place) -> Text {
  if place == :open_harbor { "harbor" } else { "study/{place.name}" }
}

fn as_given(place: Place) -> Arrangement { Arrangement { pieces: place.setting().pieces } }

// Damaged text puts a study back to its setting at once. The open harbor gives none for it, so a
// tab that's open keeps the harbor that the player built, and can save it again.
fn read_pieces(place: Place, text: Str) -> Arrangement? {
  match json.try_decode<Arrangement>(text) {
    some(stored) => Arrangement { pieces: place.restored(stored.pieces) }
    none if place == :open_harbor => none
    none => as_given(place)
  }
}
