import json
import test_tabs { BrowserTab, css, wait }
import ../helpers {
  click_at, drag, is_recording, middle_of, open_harbor, path_ends, record_a_minor, record_f_and_c,
  reef, share_of_lap, stored_loop_text, strokes, water,
}
import ./keys

with test_tabs

fn seen(tab: BrowserTab) -> (Text?, List<Text>) { (reef(tab), strokes(tab)) }

test "strokes are moved, the lap is changed and the loop is cleared, and Undo takes each back" {
  set_time_limit(3m)
  tab = open_harbor()
  record_f_and_c(tab)
  expect tab.is_disabled("Earlier") and tab.count(css(".names li")) == 1
  for button in ["Stroke 2, at 4.2 s", "Earlier", "Stroke 1, at 0 s", "Earlier"] {
    tab.click(button)
  }

  expect strokes(tab) == ["1 7.5 s", "2 4 s"]
  tab.click("Lap of 16 s")
  expect strokes(tab) == ["1 15 s", "2 8 s"] and tab.count(css(".names li")) == 0
  expect tab.texts(css(".lanes small")) == ["4 s", "8 s", "12 s", "16 s"]
  expect share_of_lap(tab, ".playhead").is_near(4.9 / 8.0, 0.003)
  for _ in 0..3 { tab.click("Undo") }
  expect strokes(tab) == ["1 0 s", "2 4.2 s"] and tab.is_visible("Stop")
  expect tab.attribute("Lap of 8 s", "aria-pressed") == "true"
  tab.click("Clear the loop")
  expect strokes(tab).is_empty() and tab.is_disabled("Play") and tab.count(css(".playhead")) == 0
  tab.click("Undo")
  expect strokes(tab) == ["1 0 s", "2 4.2 s"] and tab.is_enabled("Play")
}

test "strokes and pieces are undone and redone in one order, and Start over leaves the loop alone" {
  set_time_limit(120s)
  tab = open_harbor()
  var states = [seen(tab)].list()
  tab.press("r")
  for deed in ["f", "reef", "f", "Start over", "later", "Lap of 4 s", "Remove the stroke"] {
    match deed {
      "f" => tab.press_in(water, "f")
      "reef" => drag(tab, (28.0, 54.0), (60.0, 44.0), 5)
      "later" => {
        tab.press_in("Stroke 1, at 0 s", "enter")
        tab.press(".")
      }
      else => tab.click(deed)
    }

    states.push(seen(tab))
  }

  expect states[4].0 == states[0].0 and states[4].1 == ["1 0 s", "2 0.5 s"]
  expect states[7].1 == ["1 0.25 s"]
  for at in reverse 0..7 {
    tab.click("Undo")
    expect seen(tab) == states[at] and states[at] != states[at + 1]
  }

  expect tab.is_disabled("Undo")
  for state in states[1..] {
    tab.click("Redo")
    expect seen(tab) == state
  }
}

test "a push by the keys doesn't end a piece's drag, and each is a step of its own" {
  tab = open_harbor()
  tab.click("Record")
  tab.point_at(water, 28.0, 54.0)
  tab.pointer_down()
  tab.point_at(water, 40.0, 54.0)
  tab.press("f")
  tab.point_at(water, 60.0, 54.0)
  tab.pointer_up()
  expect reef(tab) == "translate(60 54) rotate(55)"
  tab.click("Undo")
  expect reef(tab) == "translate(28 54) rotate(55)" and strokes(tab) == ["1 0 s"]
  tab.click("Undo")
  expect reef(tab) == "translate(28 54) rotate(55)" and strokes(tab).is_empty()
}

test "Undo in the middle of a drag takes back its stroke, and the rest of it isn't another" {
  tab = open_harbor()
  tab.click("Record")
  tab.press_in(water, "f")
  wait(500ms)
  tab.point_at(water, 80.0, 80.0)
  tab.pointer_down()
  tab.point_at(water, 80.0, 70.0)
  expect strokes(tab).size == 2
  tab.press("ctrl+z")
  tab.point_at(water, 80.0, 60.0)
  tab.pointer_up()
  expect strokes(tab) == ["1 0 s"]
}

test "Record goes off when Undo fills an empty loop, which stays stopped" {
  tab = open_harbor()
  record_a_minor(tab)
  for button in ["Clear the loop", "Record"] { tab.click(button) }
  expect is_recording(tab)
  tab.click("Undo")
  expect strokes(tab) == ["1 0 s"] and not is_recording(tab)
  expect tab.is_enabled("Play") and tab.count(css(".playhead")) == 0
}

fn saved_loop(tab: BrowserTab) -> Loop {
  text = stored_loop_text(tab) else return Loop {}
  json.try_decode<Loop>(text) else panic("a saved loop can be read")
}

test "undoing a reef that was added during a push leaves the stroke as Stop cut it" {
  tab = open_harbor()
  click_at(tab, 71.0, 36.0)
  for key in ["r", "space"] { tab.press(key) }
  wait(200ms)
  tab.click("Add a reef")
  wait(200ms)
  tab.press("p")
  cut = saved_loop(tab)
  for (button, reefs) in [("Undo", 1), ("Redo", 2)] {
    tab.click(button)
    expect tab.count(css(".piece.reef")) == reefs and saved_loop(tab) == cut
  }

  tab.reload()
  tab.click("Stroke 1, at 0 s")
  expect path_ends(tab) == "71.00 54.00 to 71.00 44.40" and saved_loop(tab) == cut
}

data Saved { pieces: Text?, kept: Loop }

fn saved(tab: BrowserTab) -> Saved {
  Saved { pieces: tab.stored(:local, "harbor"), kept: saved_loop(tab) }
}

// As it would be if its newest stroke had ended as the other's did.
fn Saved.cut_like(self, other: Saved) -> Saved {
  var cut = self
  newest = other.kept.strokes.last() else panic("a push was recorded")
  cut.kept.strokes[@kept.strokes.size - 1].gesture = newest.gesture
  cut
}

// Each button, with what has to be selected for it.
const steps_in_a_push: List<(Text, Text)> = [
  ("Stroke 1, at 0 s", "Add a boulder"),
  ("Reef", "Turn left"),
  ("Reef", "Start over"),
  ("Reef", "Lap of 4 s"),
  ("Stroke 1, at 0 s", "Later"),
  ("Stroke 2, at 0.5 s", "Earlier"),
  ("Stroke 1, at 0 s", "Higher"),
  ("Stroke 1, at 0 s", "Remove the stroke"),
]

test "whatever step is taken in a push that's then cut short, Undo and Redo change that alone" {
  set_time_limit(5m)
  (tab, (selected, button)) = (open_harbor(), each(steps_in_a_push))
  tab.press_in("Reef", "right")
  click_at(tab, 71.0, 36.0)
  for key in ["r", "f"] { tab.press(key) }
  wait(500ms)
  tab.press("space")
  wait(200ms)
  before = saved(tab)
  tab.click(selected)
  tab.click(button)
  after = saved(tab)
  wait(200ms)

  // Stop cuts it while the step stands, or the pointer does while the step is undone.
  is_undone = each(false, true)
  if is_undone {
    tab.click("Undo")
    click_at(tab, 140.0, 85.0)
  } else {
    tab.click("Stop")
  }

  cut = saved(tab)
  expect before != after and before.cut_like(cut) != before
  if not is_undone { tab.click("Undo") }
  for _ in 0..2 {
    expect saved(tab) == before.cut_like(cut)
    tab.click("Redo")
    expect saved(tab) == after.cut_like(cut)
    tab.click("Undo")
  }
}

fn hold_key(tab: BrowserTab, key: Str, repeats: Int) {
  tab.key_down(key)
  for _ in 0..repeats { tab.key_repeat(key) }
  tab.key_up(key)
}

test "a long hold of an arrow is one step, so a loop that was cleared before it can come back" {
  set_time_limit(3m)
  tab = open_harbor()
  record_a_minor(tab)
  tab.click("Clear the loop")
  tab.click("Reef")
  hold_key(tab, "right", 109)
  moved = (some("translate(138 54) rotate(55)"), List<Text>())
  expect seen(tab) == moved
  tab.click("Undo")
  expect reef(tab) == "translate(28 54) rotate(55)" and strokes(tab).is_empty()
  tab.click("Undo")
  expect strokes(tab) == ["1 0 s"]
  for _ in 0..2 { tab.click("Redo") }
  expect seen(tab) == moved
  tab.reload()
  expect seen(tab) == moved

  tab.click("Reef")
  for _ in 0..3 { tab.press("left") }
  tab.click("Undo")
  expect reef(tab) == "translate(136 54) rotate(55)"
}

test "a hold of the key for Later, or of Enter on its button, is one step" {
  set_time_limit(120s)
  tab = open_harbor()
  record_a_minor(tab)
  tab.click("Stroke 1, at 0 s")
  tab.focus("Later")
  hold_key(tab, each(".", "enter"), 4)
  expect strokes(tab) == ["1 2.5 s"]
  tab.click("Undo")
  expect strokes(tab) == ["1 0 s"]
}

test "a Turn button turns 15 degrees by Enter, Space or a click, and a hold of Enter is one step" {
  tab = open_harbor()
  tab.click("Reef")
  tab.focus("Turn right")
  hold_key(tab, "enter", 3)
  expect reef(tab) == "translate(28 54) rotate(115)"
  tab.press("space")
  expect reef(tab) == "translate(28 54) rotate(130)"
  tab.click("Turn right")
  expect reef(tab) == "translate(28 54) rotate(145)"
  for turn in [130, 115, 55] {
    tab.click("Undo")
    expect reef(tab) == "translate(28 54) rotate({turn})"
  }

  expect tab.is_disabled("Undo")
}

test "a drag that's ended by a held key is one step, and the hold is another" {
  tab = open_harbor()
  tab.point_at(water, 28.0, 54.0)
  tab.pointer_down()
  tab.point_at(water, 40.0, 54.0)
  hold_key(tab, "right", 2)
  tab.pointer_up()
  for x in [43, 40] {
    expect reef(tab) == "translate({x} 54) rotate(55)"
    tab.click("Undo")
  }

  expect reef(tab) == "translate(28 54) rotate(55)" and tab.is_disabled("Undo")
}

test "each stroke that a held key records is a step of its own" {
  tab = open_harbor()
  tab.press_in(water, "r")
  tab.key_down("f")
  wait(500ms)
  tab.key_repeat("f")
  tab.key_up("f")
  expect strokes(tab) == ["1 0 s", "2 0.5 s"]
  tab.click("Undo")
  expect strokes(tab) == ["1 0 s"]
}

// Leaves a stroke and the reef selected, with the focus on the reef, and nothing to undo.
fn ready_to_move() -> BrowserTab {
  tab = open_harbor()
  tab.press_in("Reef", "right")
  click_at(tab, 17.0, 80.0)
  for key in ["r", "f"] { tab.press(key) }
  wait(400ms)
  tab.reload()
  tab.set_frame_rate(10)
  tab.click("Stroke 1, at 0 s")
  tab.focus("Reef")
  tab
}

// Undo has to go back through just these states, from the last, and Redo forward again.
fn expect_steps(tab: BrowserTab, states: [Saved]) {
  for at in reverse 1..states.size {
    expect saved(tab) == states[at] and states[at] != states[at - 1]
    tab.click("Undo")
  }

  expect saved(tab) == states[0] and tab.is_disabled("Undo")
  for state in states[1..] {
    tab.click("Redo")
    expect saved(tab) == state
  }

  expect tab.is_disabled("Redo")
}

test "each hold of any key that moves something is one step, and so is each of Enter on a button" {
  set_time_limit(10m)
  tab = ready_to_move()
  by_key = (keys.in_harbor + keys.anywhere)
    .filter(command => command.id is :move(_) | :turn(_) | :nudge(_) | :shift(_))
    .map(command => ("Reef", Text(command.keys)))
  buttons = ["Turn left", "Turn right", "Earlier", "Later", "Lower", "Higher"]

  // This gives Lower room.
  var states = [saved(tab)].list()
  for _ in 0..6 {
    tab.click("Higher")
    states.push(saved(tab))
  }

  for (focused, key) in by_key + buttons.map(button => (button, "enter")) {
    tab.focus(focused)
    for repeats in [2, 1] {
      hold_key(tab, key, repeats)
      states.push(saved(tab))
    }
  }

  expect_steps(tab, states)
}

test "any other step ends a hold's step, and what isn't a step doesn't" {
  set_time_limit(10m)
  (tab, held) = (ready_to_move(), each("right", "."))
  var states = [saved(tab)].list()
  for deed in ["m", "[", "down", "]", "f", "Lap of 4 s", "drag"] {
    if deed == "f" { tab.press("r") }
    tab.click("Reef")
    tab.key_down(held)
    tab.key_repeat(held)

    // The stroke has no room to go lower.
    is_step = deed != "m" and deed != "["
    if is_step { states.push(saved(tab)) }
    match deed {
      "Lap of 4 s" => tab.click(deed)
      "drag" => drag(tab, middle_of(tab, "Reef"), (60.0, 44.0), 1)
      else => tab.press(deed)
    }

    if is_step { states.push(saved(tab)) }
    tab.focus("Reef")
    for _ in 0..2 { tab.key_repeat(held) }
    tab.key_up(held)
    states.push(saved(tab))
    if deed == "f" { wait(400ms) }
  }

  expect_steps(tab, states)
}

test "a hold that goes on to another piece, or goes on after Undo, is a new step from there" {
  set_time_limit(120s)
  tab = ready_to_move()
  var states = [saved(tab)].list()
  tab.key_down("right")
  for piece in ["Reef", "Sandbank"] {
    tab.click(piece)
    for _ in 0..2 { tab.key_repeat("right") }
    states.push(saved(tab))
  }

  tab.key_up("right")
  tab.key_down(".")
  tab.key_repeat(".")
  tab.click("Undo")
  for _ in 0..3 { tab.key_repeat(".") }
  expect strokes(tab) == ["1 1.5 s"] and tab.is_disabled("Redo")
  expect_steps(tab, states + [saved(tab)])
}

test "like a drag, a hold that ends where it began is no step" {
  set_time_limit(120s)
  tab = ready_to_move()
  var states = [saved(tab)].list()
  for repeats in [0, 15, 17] {
    hold_key(tab, ".", repeats)
    if repeats != 15 { states.push(saved(tab)) }
  }

  expect strokes(tab) == ["1 1.5 s"]
  expect_steps(tab, states)
}

test "a hold that turns a piece right round leaves Redo as it was" {
  set_time_limit(120s)
  tab = open_harbor()
  tab.click("Reef")
  for _ in 0..2 { tab.press("right") }
  for target in ["Undo", "Reef"] { tab.click(target) }
  hold_key(tab, "e", 71)
  expect reef(tab) == "translate(29 54) rotate(55)" and tab.is_enabled("Redo")
  tab.press("ctrl+shift+z")
  expect reef(tab) == "translate(30 54) rotate(55)"
}

test "Undo keeps a hundred steps" {
  set_time_limit(5m)
  tab = open_harbor()
  tab.focus("Reef")
  for _ in 0..101 { tab.press("right") }
  for _ in 0..101 { tab.press("ctrl+z") }
  expect reef(tab) == "translate(29 54) rotate(55)" and tab.is_disabled("Undo")
}
