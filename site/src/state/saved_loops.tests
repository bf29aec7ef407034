import test_tabs { BrowserTab, css, wait }
import ../helpers {
  book, drag, ghosts, is_recording, open_harbor, open_study, path_ends, record_f_and_c, reef,
  stored_loop_text, strokes, water,
}

with test_tabs

test "a loop stays in its own place, is found stopped, and can't be stored for another's floats" {
  set_time_limit(3m)
  tab = open_harbor()
  record_f_and_c(tab)
  open_study(tab, 4)
  expect strokes(tab).is_empty() and tab.count(css(".names li, .lanes rect")) == 0
  drag(tab, (34.0, 76.0), (72.0, 55.0), 1)
  open_study(tab, 0)
  expect strokes(tab) == ["1 0 s", "2 4.2 s"] and tab.is_enabled("Play") and tab.is_disabled("Undo")
  tab.reload()
  expect strokes(tab) == ["1 0 s", "2 4.2 s"] and tab.is_enabled("Play")

  tab.store(:local, "loop/bank_shot", stored_loop_text(tab) else panic("it's saved"))
  for _ in 0..2 {
    open_study(tab, 4)
    expect strokes(tab).is_empty() and reef(tab) == "translate(72 55) rotate(0)"
    tab.reload()
  }
}

// The text of a loop in study 4, whose strokes are all alike.
fn stored(
  seconds: Int = 16,
  count: Int = 8,
  moment: Int = 900,
  ticks: Int = 180,
  x: Str = "104",
  from_x: Str = "157",
) -> Text {
  hands = List.filled(ticks, `{"y":42,"x":` + "{x}}").join(",")
  gesture = `{"start":{"position":{"y":62,"x":` + "{from_x}}}," + `"hands":[` + "{hands}]}"
  stroke = `{"moment":` + "{moment}," + `"gesture":` + "{gesture}}"
  `{"seconds":` + "{seconds}," + `"strokes":[` + List.filled(count, stroke).join(",") + "]}"
}

test "a stored loop opens at the limits, and one that's past any of them costs nothing else" {
  set_time_limit(5m)
  tab = open_harbor()
  tab.store(:local, "achievements", `{"solved":["bank_shot"],"chords":["a_minor"]}`)
  tab.click("Record")
  tab.press_in(water, "f")
  open_study(tab, 4)
  drag(tab, (34.0, 76.0), (72.0, 55.0), 1)
  is_reloaded = each(false, true)
  for broken in [
    stored()[..500].utf8_lossy(),
    stored(seconds: 12),
    stored(count: 9),
    stored(moment: 960),
    stored(moment: -1),
    stored(ticks: 181),
    stored(x: "103.999"),
    stored(x: "1e999"),
    stored(from_x: "157.001"),
  ] {
    tab.store(:local, "loop/bank_shot", stored())
    expect strokes(tab) == List.filled_by(8, at => "{at + 1} 15 s")
    tab.store(:local, "loop/bank_shot", broken, is_heard: not is_reloaded)
    if is_reloaded {
      tab.reload()
      open_study(tab, 4)
    }

    expect strokes(tab).is_empty() and reef(tab) == "translate(72 55) rotate(0)"
  }

  open_study(tab, 0)
  expect strokes(tab) == ["1 0 s"] and book(tab) == ["Am"]
}

test "a stroke in any place shows there in another tab, stopped, and in no other place" {
  set_time_limit(5m)
  (tab, other) = (open_harbor(), open_harbor())
  for changed in 0..Place.all.size {
    open_study(tab, changed)
    open_study(other, changed)
    tab.click("Record")
    tab.press_in(water, "f")
    expect strokes(other) == ["1 0 s"] and other.is_enabled("Play")
    for number in 0..Place.all.size {
      open_study(other, number)
      expect strokes(other).size == if number <= changed { 1 } else { 0 }
    }
  }
}

test "a loop plays on through another tab's edit, which Undo can't erase, and stops when emptied" {
  set_time_limit(120s)
  (tab, other) = (open_harbor(), open_harbor())
  tab.click("Record")
  drag(tab, (53.0, 55.0), (53.0, 45.0), 2)
  for button in ["Stroke 1, at 0 s", "Later"] { other.click(button) }
  expect strokes(tab) == ["1 0.5 s"] and tab.is_visible("Stop") and tab.is_disabled("Undo")

  // Neither work in another place nor a piece's move disturbs a drag that's being recorded.
  tab.point_at(water, 80.0, 80.0)
  tab.pointer_down()
  tab.point_at(water, 80.0, 70.0)
  other.press_in(css(".reef"), "up")
  open_study(other, 1)
  other.click("Lap of 4 s")
  wait(100ms)
  tab.point_at(water, 90.0, 60.0)
  tab.pointer_up()
  open_study(other, 0)
  other.click("Stroke 2, at 0.1 s")
  expect other.attribute(css(".stroke-path .outline"), "d")?.ends_with("90.00 60.00") == true
  other.click("Clear the loop")
  expect strokes(tab).is_empty() and tab.is_disabled("Play")
}

test "a move in the largest stored loop shows in another tab, and lifts just that ghost there" {
  set_time_limit(3m)
  (tab, other) = (open_harbor(), open_harbor())
  for it in [tab, other] {
    it.store(:local, "loop/bank_shot", stored(moment: 0, from_x: "139"))
    open_study(it, 4)
    it.click("Stroke 8, at 0 s")
  }

  tab.click("Play")
  wait(200ms)
  expect ghosts(tab) == 8
  other.click("Higher")
  expect path_ends(tab) == "157.00 62.00 to 122.00 42.00" and tab.is_visible("Stop")
  expect ghosts(tab) == 7
  tab.click("Stroke 7, at 0 s")
  expect path_ends(tab) == "139.00 62.00 to 104.00 42.00"
}

test "a stroke that's half made on leaving is kept where it was made, as far as it got" {
  tab = open_harbor()
  tab.click("Record")
  tab.finger_down(water, 80.0, 80.0)
  tab.finger_move(water, 80.0, 70.0)
  wait(300ms)
  open_study(tab, 6)
  tab.finger_move(water, 80.0, 60.0)
  tab.finger_up()
  expect strokes(tab).is_empty()
  tab.reload()
  tab.click("Stroke 1, at 0 s")
  expect tab.attribute(css(".stroke-path .outline"), "d")?.ends_with("80.00 70.00") == true
}

test "a touch that the browser cancels keeps its stroke, and the next drag is another" {
  tab = open_harbor()
  tab.click("Record")
  tab.finger_down(water, 80.0, 80.0)
  tab.finger_move(water, 80.0, 70.0)
  wait(300ms)
  tab.cancel_touch()
  expect strokes(tab) == ["1 0 s"] and is_recording(tab)
  wait(500ms)
  drag(tab, (100.0, 80.0), (100.0, 70.0), 8)
  tab.reload()
  expect strokes(tab) == ["1 0 s", "2 0.9 s"]
  tab.click("Stroke 1, at 0 s")
  expect path_ends(tab) == "80.00 80.00 to 80.00 70.00"
  tab.click("Stroke 2, at 0.9 s")
  expect path_ends(tab) == "100.00 80.00 to 100.00 70.00"
}

// Browsers have loops under these keys, so none may change.
const stored_keys: List<Text> = [
  "loop/open_harbor", "loop/first_breath", "loop/unstopped", "loop/missing_third", "loop/bank_shot",
  "loop/burning_glass", "loop/octave",
]

test "each place's loop is stored under its own key" {
  set_time_limit(120s)
  tab = open_harbor()
  for number, key in stored_keys {
    open_study(tab, number)
    expect tab.stored(:local, key) is none
    tab.click("Record")
    tab.press_in(water, "f")
    text = tab.stored(:local, key) else panic("nothing is under {key}")
    expect json.decode<Loop>(text).strokes.size == 1
  }

  expect tab.stored_keys(:local).sorted() == stored_keys.sorted()
}

test "with no room to save, a place's loop lasts for the visit" {
  tab = open_harbor()
  tab.set_storage_full(true)
  tab.click("Record")
  tab.press_in(water, "f")
  for number in [3, 0] { open_study(tab, number) }
  expect strokes(tab) == ["1 0 s"]
}
