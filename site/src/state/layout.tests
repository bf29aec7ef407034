import test_tabs { BrowserTab, becomes_true, css, wait }
import ../helpers {
  click_at, color_at, drag, is_sounding, lay, open_harbor, open_study, placing, reef, water,
}

with test_tabs

test "a reef is slid by the part that's held, turned by its knob, and put back by Undo" {
  tab = open_harbor()
  drag(tab, (31.0, 58.0), (63.0, 48.0), 2)
  expect reef(tab) == "translate(60 44) rotate(55)"
  drag(tab, (69.0, 38.0), (60.0, 70.0), 2)
  expect reef(tab) == "translate(60 44) rotate(180)"
  tab.click("Turn left")
  expect reef(tab) == "translate(60 44) rotate(165)"
  for _ in 0..3 { tab.click("Undo") }
  expect reef(tab) == "translate(28 54) rotate(55)" and tab.is_disabled("Undo")
  tab.click("Redo")
  expect reef(tab) == "translate(60 44) rotate(55)"
}

test "a reef that's dragged out of the harbor stays in sight" {
  tab = open_harbor()
  drag(tab, (28.0, 54.0), (-5.0, -15.0), 1)
  expect reef(tab) == "translate(2 6) rotate(55)"
}

test "a pipe is reported as unreachable for just as long as it's walled off" {
  tab = open_harbor()
  tab.click("Add a boulder")
  drag(tab, (80.0, 45.0), (89.0, 6.0), 1)
  expect tab.texts(css(".unreachable text")) == ["E4", "unreachable"]
  drag(tab, (89.0, 62.0), (89.0, 42.0), 8)
  expect becomes_true(3s, () => is_sounding(tab))
  wait(200ms)
  expect tab.texts(css(".pipe.sounding .note")) == ["C4", "G4"]
  tab.click(css(".boulder"))
  tab.click("Remove")
  expect tab.count(css(".unreachable")) == 0
}

test "a second finger is ignored, and an interrupted drag is put back" {
  tab = open_harbor()
  tab.finger_down(water, 28.0, 54.0)
  tab.finger_move(water, 50.0, 50.0)
  tab.finger_down(water, 90.0, 80.0, finger: 2)
  tab.finger_move(water, 90.0, 60.0, finger: 2)
  tab.finger_up(finger: 2)
  tab.finger_move(water, 60.0, 50.0)
  expect reef(tab) == "translate(60 50) rotate(55)"
  tab.cancel_touch()
  expect reef(tab) == "translate(28 54) rotate(55)" and tab.is_disabled("Undo")
}

test "the harbor holds sixteen pieces, and no two are dropped on one spot" {
  tab = open_harbor()
  for _ in 0..14 { tab.click("Add a boulder") }
  expect tab.count(css(".piece")) == 16 and tab.is_disabled("Add a reef")
  boulders = tab.bounding_boxes(css(".boulder .bedrock"))
  expect Set.of(boulders.map(box => "{box.x} {box.y}")).size == 14
}

test "the open harbor is kept through a study and a reload" {
  tab = open_harbor()
  drag(tab, (28.0, 54.0), (60.0, 44.0), 1)
  open_study(tab, 4)
  drag(tab, (34.0, 76.0), (72.0, 55.0), 1)
  tab.click("Free play")
  expect reef(tab) == "translate(60 44) rotate(55)"
  tab.reload()
  expect reef(tab) == "translate(60 44) rotate(55)"
}

test "another tab's change ends a drag, even of a piece that it has removed" {
  tab = open_harbor()
  tab.point_at(water, 124.0, 54.0)
  tab.pointer_down()
  tab.point_at(water, 110.0, 54.0)
  lay(tab, [Piece { kind: :reef, x: 70, y: 70, turn: 10 }])
  tab.point_at(water, 100.0, 54.0)
  tab.pointer_up()
  expect tab.count(css(".piece")) == 1 and reef(tab) == "translate(70 70) rotate(10)"
  expect tab.is_disabled("Undo")
}

test "a saved harbor that makes no sense gives way to the first one" {
  tab = open_harbor()
  tab.store(:local, "harbor", `{"pieces":[{"kind":"reef","x":9000,"y":70,"turn":10}]}`)
  tab.reload()
  expect reef(tab) == "translate(28 54) rotate(55)"
}

test "each pipe is reported on the wall, to a screen reader and in its trace, when it's stopped" {
  set_time_limit(120s)
  tab = open_harbor()
  for at, note in ["D3", "F3", "A3", "C4", "E4", "G4", "B4", "D5"] {
    lay(tab, [Piece { kind: :boulder, x: 17 + 18 * at, y: 6 }])
    expect tab.texts(css(".unreachable text")) == [note, "unreachable"]
    tab.click("Trace {note}, unreachable")
    expect tab.texts(css(".trace p"))[0].starts_with("{note} is unreachable.")
  }
}

test "a reef stays where it was let go, even if the browser never reports the release" {
  tab = open_harbor()
  tab.point_at(water, 28.0, 54.0)
  tab.pointer_down()
  tab.point_at(water, 40.0, 54.0)

  // This is all that Chromium says when it finds that the button is no longer down.
  tab.fire_event(water, "lostpointercapture")
  tab.point_at(water, 60.0, 54.0)
  expect reef(tab) == "translate(40 54) rotate(55)"
}

test "however a drag ends, the pointer then changes nothing, and what's shown is saved" {
  set_time_limit(5m)
  tab = open_harbor()
  tab.click(css(".reef"))
  tab.click("Turn left")

  // The reef, its knob, and the water.
  (x, y) = each((28.0, 54.0), (35.0, 45.6), (80.0, 80.0))
  tab.point_at(water, x, y)
  tab.pointer_down()
  if x < 80.0 { tab.point_at(water, x + 12.0, y) }
  tab.fire_event(water, each("pointerup", "pointercancel", "lostpointercapture"))
  left_at = reef(tab)
  for out in [70.0, 62.0, 54.0] {
    tab.point_at(water, 80.0, out)
    wait(200ms)
    expect reef(tab) == left_at and 60 < color_at(tab, 80.0, out).g < 72
    expect tab.count(css(".paddle.dipped")) == 0
  }

  tab.pointer_up()
  tab.reload()
  expect reef(tab) == left_at
}

test "on a phone, a finger on a sandbank's buoy picks it up, and not the reef beside it" {
  tab = open_harbor()
  tab.resize(390, 800)
  lay(tab, [Piece { kind: :sandbank, x: 60, y: 60 }, Piece { kind: :reef, x: 60, y: 66 }])
  tab.finger_down(water, 60.0, 60.0)
  tab.finger_move(water, 100.0, 40.0)
  tab.finger_up()
  expect reef(tab) == "translate(60 66) rotate(0)"
  expect placing(tab, ".sandbank") == "translate(100 40) rotate(0)"
}

fn level_reef(y: pieces.Out) -> Piece { Piece { kind: :reef, x: 80, y } }

// Where each piece is, with a star if it's selected.
fn starred_placings(tab: BrowserTab) -> List<Text> {
  List.filled_by(tab.count(css(".piece")), at => {
    piece = css(":nth-child({at + 1} of .piece)")
    place = tab.attribute(piece, "transform") else panic("a piece has a place")
    if tab.attribute(piece, "aria-pressed") == "true" { "{place} *" } else { place }
  })
}

test "a reef that's pressed close beside another is dragged by the mouse" {
  tab = open_harbor()
  lay(tab, [level_reef(50), level_reef(54)])
  drag(tab, (80.0, 51.5), (100.0, 36.5), 2)
  expect starred_placings(tab) == ["translate(100 35) rotate(0) *", "translate(80 54) rotate(0)"]
  tab.press("delete")
  expect starred_placings(tab) == ["translate(80 54) rotate(0)"]
}

test "a reef that's tapped close beside another stays selected" {
  tab = open_harbor()
  tab.resize(390, 800)
  lay(tab, [level_reef(50), level_reef(54)])
  tab.finger_down(water, 80.0, 51.5)
  tab.finger_up()
  expect starred_placings(tab) == ["translate(80 50) rotate(0) *", "translate(80 54) rotate(0)"]
}

test "a knob's rim turns its own reef, even over another" {
  tab = open_harbor()
  lay(tab, [level_reef(60), level_reef(49)])
  click_at(tab, 80.0, 60.0)
  drag(tab, (82.4, 49.0), (110.0, 60.0), 2)
  expect starred_placings(tab) == ["translate(80 60) rotate(90) *", "translate(80 49) rotate(0)"]
}

// The pale edge of each piece lies over the stone of the one before it.
const heap: List<Piece> = [
  Piece { kind: :sandbank, x: 80, y: 43 },
  Piece { kind: :reef, x: 80, y: 47 },
  Piece { kind: :crescent, x: 80, y: 51, turn: 180 },
  Piece { kind: :boulder, x: 80, y: 58 },
]

test "all through a heap of pieces, what a press takes hold of keeps the selection and the focus" {
  set_time_limit(10m)
  (tab, way) = (open_harbor(), each("mouse", "tap", "finger"))
  if way != "mouse" { tab.resize(390, 800) }
  lay(tab, heap)

  // The presses go down through the heap, and the last one just misses it.
  for (y, taken) in [
    (43.0, 0), (44.5, 0), (47.0, 1), (48.5, 1), (51.0, 2), (52.7, 2), (58.0, 3), (63.3, 3),
  ] {
    if way == "mouse" {
      tab.point_at(water, 80.0, y)
      tab.pointer_down()
    } else {
      tab.finger_down(water, 80.0, y)
    }

    match way {
      "mouse" => tab.point_at(water, 100.0, y)
      "finger" => tab.finger_move(water, 100.0, y)
      else => {}
    }

    if way == "mouse" { tab.pointer_up() } else { tab.finger_up() }
    for at, seen in starred_placings(tab) {
      x = if at == taken and way != "tap" { 100 } else { 80 }
      expect seen.starts_with("translate({x} {heap[at].y})")
        and seen.ends_with("*") == (at == taken)
      expect tab.is_focused(css(":nth-child({at + 1} of .piece)")) == (at == taken)
    }

    tab.press("escape")
    if tab.is_enabled("Undo") { tab.click("Undo") }
  }
}

// A browser may do this when a finger rests for a while.
test "a drag keeps its piece if another is given the focus on the way" {
  tab = open_harbor()
  lay(tab, [level_reef(50), level_reef(54)])
  tab.finger_down(water, 80.0, 51.5)
  tab.focus(css(":nth-child(2 of .piece)"))
  tab.finger_move(water, 100.0, 36.5)
  tab.finger_up()
  expect starred_placings(tab) == ["translate(100 35) rotate(0) *", "translate(80 54) rotate(0)"]
}
