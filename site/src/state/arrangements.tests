import test_tabs { BrowserTab, css }
import ../helpers { book, drag, open_harbor, open_study, pieces_text, placing, reef, water }

with test_tabs

fn drawn_placings(tab: BrowserTab) -> List<Text?> {
  List.filled_by(tab.count(css(".piece")), at => placing(tab, ":nth-child({at + 1} of .piece)"))
}

fn placings_of(pieces: [Piece]) -> List<Text?> {
  pieces.map(it => some("translate({it.x} {it.y}) rotate({it.turn})"))
}

test "a study keeps its pieces through a visit elsewhere and a reload, until it's started over" {
  set_time_limit(120s)
  tab = open_harbor()
  open_study(tab, 4)
  drag(tab, (34.0, 76.0), (72.0, 55.0), 1)
  tab.click("Free play")
  expect drawn_placings(tab) == ["translate(28 54) rotate(55)", "translate(124 54) rotate(0)"]
  open_study(tab, 4)
  expect reef(tab) == "translate(72 55) rotate(0)" and tab.is_disabled("Undo")
  tab.reload()
  open_study(tab, 4)
  expect reef(tab) == "translate(72 55) rotate(0)"

  open_study(tab, 3)
  drag(tab, (115.0, 50.0), (71.0, 6.0), 1)
  open_study(tab, 4)
  tab.click("Start over")
  tab.reload()
  open_study(tab, 4)
  expect reef(tab) == "translate(34 76) rotate(0)"
  open_study(tab, 3)
  expect placing(tab, ".boulder") == "translate(71 6) rotate(0)"
}

test "Start over can be undone, and that's kept too" {
  tab = open_harbor()
  open_study(tab, 4)
  drag(tab, (34.0, 76.0), (72.0, 55.0), 1)
  for button in ["Turn right", "Start over", "Undo"] { tab.click(button) }
  tab.reload()
  open_study(tab, 4)
  expect reef(tab) == "translate(72 55) rotate(15)"
}

// This text is written out, since it has to stay as an earlier version of the page saved it.
test "what was saved before studies kept their pieces still opens, and a solved one keeps them" {
  tab = open_harbor()
  tab.store(:local, "harbor", `{"pieces":[{"kind":"crescent","x":70,"y":70,"turn":10}]}`)
  tab.store(:local, "achievements", `{"solved":["bank_shot"],"chords":["a_minor"]}`)
  open_study(tab, 4)
  drag(tab, (34.0, 76.0), (72.0, 55.0), 1)
  tab.reload()
  expect drawn_placings(tab) == ["translate(70 70) rotate(10)"]
  expect tab.texts(css(".solved")) == ["4"] and book(tab) == ["Am"]
  open_study(tab, 4)
  expect reef(tab) == "translate(72 55) rotate(0)"
}

test "a study whose stored pieces are damaged or not its own starts afresh, and no other does" {
  set_time_limit(120s)
  tab = open_harbor()
  open_study(tab, 3)
  drag(tab, (115.0, 50.0), (71.0, 6.0), 1)
  (wall, moved) = (Piece { kind: :breakwater, x: 128, y: 36 }, Piece { kind: :reef, x: 72, y: 55 })

  // A piece that hasn't been turned may leave its turn out.
  intact = `{"pieces":[{"kind":"breakwater","x":128,"y":36},{"kind":"reef","x":72,"y":55}]}`
  is_reloaded = each(false, true)
  for damaged in [
    pieces_text([moved]),
    pieces_text([wall, moved, moved]),
    pieces_text([Piece { ..wall, y: 37 }, moved]),
    intact.replace("72", "9000"),
    pieces_text([wall]).replace("]", ",]"),
  ] {
    open_study(tab, 4)
    tab.store(:local, "study/bank_shot", intact)
    expect reef(tab) == "translate(72 55) rotate(0)"
    tab.store(:local, "study/bank_shot", damaged, is_heard: not is_reloaded)
    if is_reloaded {
      tab.reload()
      open_study(tab, 4)
    }

    expect drawn_placings(tab) == ["translate(128 36) rotate(0)", "translate(34 76) rotate(0)"]
    open_study(tab, 3)
    expect drawn_placings(tab) == ["translate(71 6) rotate(0)"]
  }
}

test "another tab's damaged text resets a study at once, but the open harbor only at a reload" {
  tab = open_harbor()
  cut_short = `{"pieces":[{"kind":"reef","x":6`
  drag(tab, (28.0, 54.0), (60.0, 44.0), 8)
  tab.store(:local, "harbor", cut_short)
  expect reef(tab) == "translate(60 44) rotate(55)"
  tab.reload()
  expect reef(tab) == "translate(28 54) rotate(55)"

  open_study(tab, 4)
  drag(tab, (34.0, 76.0), (72.0, 55.0), 8)
  expect reef(tab) == "translate(72 55) rotate(0)"
  tab.store(:local, "study/bank_shot", cut_short)
  expect reef(tab) == "translate(34 76) rotate(0)"
}

// Browsers have pieces under these keys, so none may change. Study 1 has no piece to store.
const stored_keys: List<(Place, Text)> = [
  (:open_harbor, "harbor"),
  (:unstopped, "study/unstopped"),
  (:missing_third, "study/missing_third"),
  (:bank_shot, "study/bank_shot"),
  (:burning_glass, "study/burning_glass"),
  (:octave, "study/octave"),
]

test "each place's pieces are stored under its own key" {
  set_time_limit(120s)
  tab = open_harbor()
  for (place, key) in stored_keys {
    var moved = place.setting().pieces
    at = moved.find_where(it => it.kind.is_movable()) else panic("it has a piece to move")
    open_study(tab, Int(place))
    tab.press_in(css(":nth-child({at + 1} of .piece)"), "right")
    moved[at].x += 1
    expect tab.stored(:local, key) == pieces_text(moved)
  }

  expect tab.stored_keys(:local).size == stored_keys.size
}

test "no study takes up the open harbor's pieces, even if they're stored for it" {
  set_time_limit(120s)
  tab = open_harbor()
  for study in Place.all[1..] {
    tab.store(:local, "study/{study.name}", json.encode(as_given(:open_harbor)))
    open_study(tab, Int(study))
    expect drawn_placings(tab) == placings_of(study.setting().pieces)
  }
}

test "a change in any place shows there in another tab, and in no other place" {
  set_time_limit(5m)
  (tab, other) = (open_harbor(), open_harbor())
  var expected = Place.all.map(place => place.setting().pieces)
  for changed in 0..expected.size {
    at = expected[changed].find_last_where(it => it.kind.is_movable()) else continue
    open_study(tab, changed)
    open_study(other, changed)
    tab.press_in(css(":nth-child({at + 1} of .piece)"), "right")
    expected[changed][at].x += 1
    expect drawn_placings(other) == placings_of(expected[changed])
    for number, pieces in expected {
      open_study(other, number)
      expect drawn_placings(other) == placings_of(pieces)
    }
  }
}

test "two tabs work in different studies at once, and neither loses its drag or its Undo" {
  (tab, other) = (open_harbor(), open_harbor())
  open_study(tab, 4)
  open_study(other, 3)
  tab.press_in(css(".reef"), "e")
  tab.point_at(water, 34.0, 76.0)
  tab.pointer_down()
  tab.point_at(water, 50.0, 60.0)
  other.press_in(css(".boulder"), "up")
  tab.point_at(water, 72.0, 55.0)
  tab.pointer_up()
  expect other.is_enabled("Undo")
  open_study(other, 4)
  expect reef(other) == "translate(72 55) rotate(5)"
  for _ in 0..2 { tab.click("Undo") }
  expect reef(other) == "translate(34 76) rotate(0)"

  // Redo would erase the other tab's work in the same study.
  other.press_in(css(".reef"), "up")
  expect reef(tab) == "translate(34 75) rotate(0)" and tab.is_disabled("Redo")
  open_study(tab, 3)
  expect placing(tab, ".boulder") == "translate(115 49) rotate(0)"
}

test "neither a drag nor Undo follows the player to the next study" {
  tab = open_harbor()
  open_study(tab, 4)
  tab.press_in(css(".reef"), "e")
  tab.finger_down(water, 34.0, 76.0)
  tab.finger_move(water, 50.0, 60.0)
  open_study(tab, 6)
  tab.finger_move(water, 72.0, 55.0)
  tab.finger_up()
  tab.press("ctrl+z")
  expect drawn_placings(tab) == placings_of(Place.octave.setting().pieces)
  open_study(tab, 4)
  expect reef(tab) == "translate(34 76) rotate(5)"
}

test "with no room to save, a place's pieces last for the visit" {
  tab = open_harbor()
  tab.set_storage_full(true)
  (number, moved) = each((0, "translate(28 53) rotate(55)"), (4, "translate(34 75) rotate(0)"))
  open_study(tab, number)
  tab.press_in(css(".reef"), "up")
  open_study(tab, 3)
  open_study(tab, number)
  expect reef(tab) == moved
}
