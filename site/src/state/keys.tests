import test_tabs { BrowserTab, becomes_true, css, role, wait }
import ../helpers { lay, open_harbor, placing, record_a_minor, reef, strokes, water }
import ../rules/pieces { Piece }

with test_tabs

test "a chord can be played by the keys alone, and the paddle ends where it began" {
  set_time_limit(120s)
  tab = open_harbor()
  tab.focus(water)
  for key in ["left", "left", "left", "up", "up", "e", "e", "q"] { tab.press(key) }
  expect placing(tab, ".paddle") == "translate(71.0 55.5) rotate(5)"
  tab.press("space")
  tab.press("space")
  expect becomes_true(5s, () => tab.texts(css(".heard")) == ["A minor A3 C4 E4"])
  expect placing(tab, ".paddle") == "translate(71.0 55.5) rotate(5)" and tab.is_visible("Mute")
}

test "the keys move the piece that has the focus, and then go back to the paddle" {
  tab = open_harbor()
  tab.focus(water)
  for key in ["tab", "right", "down", "q"] { tab.press(key) }
  expect reef(tab) == "translate(29 55) rotate(50)"
  tab.press(each("delete", "backspace"))
  expect tab.count(css(".reef")) == 0 and tab.is_focused(water)
  tab.press("ctrl+z")
  tab.press("right")
  expect reef(tab) == "translate(29 55) rotate(50)"
  expect placing(tab, ".paddle") == "translate(83.0 61.5) rotate(0)"
}

test "Undo in the middle of a drag takes back the drag, and the pointer then moves nothing" {
  tab = open_harbor()
  tab.point_at(water, 28.0, 54.0)
  tab.pointer_down()
  tab.point_at(water, 60.0, 54.0)
  tab.press("ctrl+z")
  tab.point_at(water, 70.0, 54.0)
  tab.pointer_up()
  expect reef(tab) == "translate(28 54) rotate(55)"
}

test "a number traces a pipe, Escape lets go of it, and the help opens and closes" {
  tab = open_harbor()
  tab.press("3")
  expect tab.is_visible("Reaching A3")
  tab.press("escape")
  expect tab.is_visible("Trace a pipe")
  tab.click("How to play")
  for words in [
    "Push a swell",
    "While Record is on",
    "Play or stop the loop",
    "Earlier or Later",
    "Lower and Higher",
    "a pipe lower",
    "a pipe higher",
    "up to 100 steps",
  ] {
    expect tab.has_text(role(:dialog), words)
  }

  tab.press("escape")
  expect tab.count(role(:dialog)) == 0
}

// Whether the reef, the stroke and the pipe are each selected.
fn selections(tab: BrowserTab) -> List<Bool> {
  ["Reef", "Stroke 1, at 0 s", "Trace C4"].map(it => tab.attribute(it, "aria-pressed") == "true")
}

test "Escape lets go of the piece, then the stroke, and then the trace" {
  tab = open_harbor()
  record_a_minor(tab)
  for target in ["Stroke 1, at 0 s", "Trace C4", "Reef"] { tab.click(target) }
  expect selections(tab) == [true, true, true]
  for left in [[false, true, true], [false, false, true], [false, false, false]] {
    tab.press("escape")
    expect selections(tab) == left
  }
}

test "a loop is recorded, edited and stopped by the keys alone" {
  tab = open_harbor()
  tab.focus(water)
  for key in ["r", "space"] { tab.press(key) }
  wait(1200ms)
  for key in ["f", "r"] + List.filled(4, "tab") + ["enter", ",", ",", "."] { tab.press(key) }
  expect strokes(tab) == ["1 0 s", "2 1 s"] and tab.is_visible("Stop")
  tab.press("p")
  expect tab.is_visible("Play")
}

test "F is a quick flick, and Space a slow push" {
  tab = open_harbor()
  (key, is_slow) = each(("f", false), ("space", true))
  tab.press_in(water, key)
  expect tab.count(css(".paddle.dipped")) == 1
  wait(400ms)
  expect (tab.count(css(".paddle.dipped")) == 1) == is_slow
}

test "going back from a piece to the harbor gives the keys back to the paddle" {
  tab = open_harbor()
  tab.focus(water)
  for key in ["tab", "shift+tab", "right", "backspace"] { tab.press(key) }
  expect tab.count(css(".reef")) == 1 and reef(tab) == "translate(28 54) rotate(55)"
  expect placing(tab, ".paddle") == "translate(83.0 61.5) rotate(0)"
}

// Each thing in the first harbor that can have the focus, and what the keys then move.
const tab_stops: List<(Text, Text)> = [
  ("#harbor", ".paddle"),
  (".reef", ".reef"),
  (".sandbank", ".sandbank"),
]

test "wherever Tab leads, the arrows move what has the focus, and nothing else" {
  set_time_limit(120s)
  tab = open_harbor()
  if each(false, true) { tab.click(css(".reef")) }
  tab.focus("Trace D5")
  var stops_seen = 0
  for key in List.filled(4, "tab") + List.filled(4, "shift+tab") + List.filled(2, "tab") {
    tab.press(key)
    focused = tab_stops.first_where(stop => tab.is_focused(css(stop.0))) else continue
    before = tab_stops.map(stop => placing(tab, stop.1))
    tab.press("right")
    for at, stop in tab_stops {
      expect (placing(tab, stop.1) != before[at]) == (stop == focused)
    }

    stops_seen += 1
  }

  expect stops_seen == 8
}

test "a push by the back floats goes the way that the paddle points" {
  tab = open_harbor()
  tab.focus(water)
  for key in List.filled(10, "down") + List.filled(4, "e") + ["space"] { tab.press(key) }
  wait(2s)
  expect placing(tab, ".paddle")?.ends_with("rotate(20)") == true
}

test "a push by the keys in water that's walled off says why it does nothing" {
  tab = open_harbor()
  lay(tab, [10, 35, 60, 85, 110, 135, 155].map(x => Piece { kind: :reef, x, y: 85 }))
  tab.press_in(water, "space")
  wait(2s)
  expect tab.texts(css(".caption")) == ["This water is walled off from the sea, and lies slack."]
}

test "M mutes the sound, even if it's held until it repeats" {
  tab = open_harbor()
  tab.click("Turn on sound")
  tab.key_down("m")
  tab.key_repeat("m")
  tab.key_up("m")
  expect tab.is_visible("Turn on sound")
}

test "no key that's held takes back what its first press did" {
  set_time_limit(120s)
  tab = open_harbor()
  tab.focus(css(".reef"))
  for command in traces + in_harbor + anywhere {
    // These take a further step each time.
    if command.id is :move(_) | :turn(_) | :undo | :redo { continue }
    key = command.keys
    tab.key_down(key)
    pressed = tab.screen()
    tab.key_repeat(key)
    expect tab.screen() == pressed
    tab.key_up(key)
  }
}

test "an arrow that's held goes on moving" {
  tab = open_harbor()
  tab.focus(css(".reef"))
  tab.key_down("right")
  for _ in 0..3 { tab.key_repeat("right") }
  expect reef(tab) == "translate(32 54) rotate(55)"
}
