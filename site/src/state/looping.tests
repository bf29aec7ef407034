// The loop on the page. The helpers come first, and then the tests, under the rule that they check.
import test_tabs { BrowserTab, becomes_true, css, wait }
import ../helpers {
  Way, book, chord_times, click_at, color_at, drag, ghosts, is_recording, is_sounding, middle_of,
  open_harbor, open_study, path_ends, placing, push, record_a_minor, record_f_and_c, sea_switch,
  share_of_lap, stored_loop_text, strokes, trace_c4, water,
}

with test_tabs

fn names(tab: BrowserTab, symbol: Str, seconds: F64) -> Bool {
  chord_times(tab, symbol).any(time => time.is_near(seconds, 0.2))
}

// The ticks at which each pipe began and ceased to sound in the first 7 s, as the strip draws them.
fn notes_played(tab: BrowserTab) -> List<(Pipe, Int, Int)> {
  var notes = List<(Pipe, Int, Int)>()
  for pipe in Pipe.all {
    for at in 0..tab.count(css(".lane-{pipe.name} rect")) {
      bar = css(".lane-{pipe.name} rect:nth-child({at + 1})")
      from = tab.attribute(bar, "x")?.to_int() else panic("a bar has a place")
      width = tab.attribute(bar, "width")?.to_int() else panic("a bar has a width")
      if from < 840 { notes.push((pipe, from / 2, min(from + width, 840) / 2)) }
    }
  }

  notes
}

// How far out from the wall the only ghost is, if there's one.
fn ghost_row(tab: BrowserTab) -> F64? {
  if ghosts(tab) == 0 { return none }
  place = placing(tab, ".ghost-paddle") else panic("a ghost has a place")
  place.cut(')').0.cut(' ').1?.to_float()
}

// Pushes with a paddle that's near the wall, so that even a flick by the keys sounds a pipe.
fn push_near_wall(tab: BrowserTab, way: Way, across: F64 = 0.0) -> Duration {
  tab.point_at(water, 71.0 + across, 36.0)
  push(tab, way, across: across)
}

// Leaves the loop playing, 0.7 s into its first lap, with its one stroke selected.
fn loop_f(tab: BrowserTab) {
  tab.click("Record")
  drag(tab, (53.0, 55.0), (53.0, 35.0), 8)
  for button in ["Record", "Stroke 1, at 0 s"] { tab.click(button) }
}

// Call this as a lap ends. It looks at the start of the next, when the ghost has hardly moved.
fn expect_ghost_sets_out_from_71(tab: BrowserTab) {
  expect ghosts(tab) == 0
  tab.set_frame_rate(60)
  expect becomes_true(200ms, () => ghosts(tab) == 1)
  expect share_of_lap(tab, ".playhead") < 0.015
  place = placing(tab, ".ghost-paddle") else panic("a ghost has a place")
  expect place.starts_with("translate(71.0 54.")
  tab.set_frame_rate(10)
}

// A loop keeps up to eight pushes, and replays each as it was made, at its moment on every lap.

test "a ninth push makes its wave and isn't kept, and nor is more than three seconds of a drag" {
  set_time_limit(5m)
  tab = open_harbor()
  tab.click("Record")
  for _ in 0..8 { drag(tab, (140.0, 85.0), (140.0, 84.0), 1) }
  expect strokes(tab).size == 8 and not tab.has_text(css(".stage"), "full")
  drag(tab, (60.0, 68.0), (60.0, 50.0), 8)
  expect color_at(tab, 60.0, 50.0).g > 120 and strokes(tab).size == 8
  expect tab.texts(css(".caption"))
    == ["The loop is full at eight strokes, so that one wasn't kept."]
  tab.click("Clear the loop")
  expect not tab.has_text(css(".stage"), "full") and not is_recording(tab)

  tab.click("Calm the water")
  tab.click("Record")
  drag(tab, (10.0, 85.0), (150.0, 85.0), 50)
  expect color_at(tab, 144.0, 85.0).g > 100 and ghosts(tab) == 0 and strokes(tab) == ["1 0 s"]

  // The lap began at the first movement, 0.1 s into the drag.
  wait(6s)
  expect middle_of(tab, css(".ghost-paddle")).0.is_near(88.0, 4.0)
  wait(200ms)
  expect ghosts(tab) == 0
}

test "however it was made, a push is replayed tick for tick, also after a reload at 60 frames" {
  set_time_limit(10m)
  (tab, way) = (open_harbor(), each(Way.all))
  if way == :trace_button { trace_c4(tab) }
  tab.click("Record")
  wait(7100ms - push_near_wall(tab, way))
  made = notes_played(tab)
  expect not made.is_empty() and strokes(tab) == ["1 0 s"]
  for button in ["Stop", "Play"] { tab.click(button) }
  wait(7100ms)
  expect notes_played(tab) == made
  tab.reload()
  tab.set_frame_rate(60)
  tab.click("Play")
  wait(7100ms)
  expect notes_played(tab) == made
}

test "strokes for F and A minor that are moved to one moment play F major seventh on each lap" {
  set_time_limit(5m)
  tab = open_harbor()
  tab.click("Record")
  drag(tab, (53.0, 55.0), (53.0, 35.0), 8)
  wait(400ms)
  drag(tab, (71.0, 55.0), (71.0, 35.0), 8)
  for button in ["Stroke 2, at 1.2 s", "Earlier", "Earlier", "Earlier", "Stop", "Play"] {
    tab.click(button)
  }

  expect strokes(tab) == ["1 0 s", "2 0 s"]
  for _ in 0..3 {
    wait(500ms)
    expect ghosts(tab) == 2
    wait(7500ms)
    expect names(tab, "Fmaj7", 2.5)
  }

  for (removed, left) in [("Stroke 1, at 0 s", "Am"), ("Stroke 2, at 0 s", "F")] {
    for button in [removed, "Remove the stroke", "Stop", "Play"] { tab.click(button) }
    wait(3s)
    expect names(tab, left, 2.5) and tab.count(css(".names li")) == 1
    tab.click("Undo")
  }
}

// A loop's waves are the player's own. Stop and the sea stop it, but a push or calming doesn't.

test "the loop and the sea stop each other, and only the loop's waves earn chords" {
  set_time_limit(3m)
  tab = open_harbor()
  expect tab.is_disabled("Play")
  tab.click("Record")
  drag(tab, (53.0, 55.0), (53.0, 35.0), 8)
  wait(500ms)
  tab.click(sea_switch)
  expect tab.is_enabled("Play") and not is_recording(tab)
  wait(5s)
  expect book(tab).is_empty()
  tab.click(each("Play", "Record"))
  expect not tab.is_checked(sea_switch) and not is_sounding(tab)
  wait(500ms)
  expect ghosts(tab) == 1 and middle_of(tab, css(".ghost-paddle")).0.is_near(53.0, 0.1)
  wait(3s)
  expect book(tab) == ["F"]
}

test "a loop can't sound pipes that are walled off, and solves the study once they're open" {
  set_time_limit(5m)
  tab = open_harbor()
  open_study(tab, 2)
  tab.click("Record")
  drag(tab, (125.0, 60.0), (125.0, 40.0), 8)
  for time in [7200ms, 8s, 8s] {
    wait(time)
    expect tab.count(css(".lane-b4 rect, .lane-d5 rect")) == 0 and book(tab).is_empty()
    expect tab.count(css(".lanes rect")) > 0
  }

  drag(tab, (134.0, 14.0), (60.0, 70.0), 1)
  expect strokes(tab) == ["1 0 s"] and is_recording(tab)
  expect becomes_true(4s, () => tab.texts(css(".goal p")) == ["You sounded G4 B4 D5"])
  expect book(tab) == ["G"] and tab.count(css(".lane-b4 rect")) == 1
}

test "Stop takes the ghosts out of the water, and leaves their waves to die away" {
  set_time_limit(120s)
  tab = open_harbor()
  tab.focus(water)
  tab.press("r")
  drag(tab, (53.0, 55.0), (53.0, 35.0), 8)
  wait(500ms)
  for key in ["p", "p"] { tab.press(key) }
  wait(800ms)
  expect ghosts(tab) == 1 and not is_recording(tab)
  tab.click("Stop")
  expect ghosts(tab) == 0
  expect becomes_true(3s, () => book(tab) == ["F"])
}

test "a loop plays on through a push of my own, and through calming, which takes one chord away" {
  set_time_limit(5m)
  tab = open_harbor()
  record_f_and_c(tab)
  wait(3s)
  tab.click(sea_switch)
  expect tab.count(css(".playhead")) == 0
  wait(5s)
  tab.click("Play")
  expect not tab.is_checked(sea_switch) and not is_sounding(tab)
  wait(1s)
  drag(tab, (140.0, 85.0), (140.0, 84.0), 1)
  wait(6800ms)
  expect names(tab, "F", 2.5) and names(tab, "C", 6.7) and strokes(tab).size == 2
  wait(1600ms)
  tab.click("Calm the water")
  wait(6400ms)
  expect chord_times(tab, "F").is_empty() and names(tab, "C", 6.7) and book(tab) == ["F", "C"]
}

test "calming the water removes a swell in any place, and leaves the sea playing" {
  set_time_limit(120s)
  tab = open_harbor()
  open_study(tab, 1)
  drag(tab, (89.0, 55.0), (89.0, 35.0), 8)
  wait(500ms)
  tab.press("c")
  expect not becomes_true(3s, () => is_sounding(tab))
  open_study(tab, 0)
  tab.click(sea_switch)
  tab.click("Calm the water")
  expect tab.is_checked(sea_switch)
}

// Lower and Higher move the selected stroke one pipe, whole and inside the floats.

test "strokes that are moved to other pipes play those chords, and Undo brings them back exactly" {
  set_time_limit(5m)
  tab = open_harbor()
  record_f_and_c(tab)
  wait(500ms)
  for button in ["Stop", "Stroke 1, at 0 s"] { tab.click(button) }
  recorded = stored_loop_text(tab)
  tab.click("Higher")
  expect path_ends(tab) == "71.00 55.00 to 71.00 35.00" and strokes(tab) == ["1 0 s", "2 4.2 s"]
  expect tab.attribute("Stroke 1, at 0 s", "aria-pressed") == "true"
  tab.click("Play")
  wait(7500ms)
  expect names(tab, "Am", 2.5) and names(tab, "C", 6.7)

  for button in ["Stop", "Stroke 2, at 4.2 s"] { tab.click(button) }
  for _ in 0..2 { tab.press("[") }
  tab.click("Play")
  wait(7500ms)
  expect names(tab, "Am", 2.5) and names(tab, "F", 6.7)

  for _ in 0..3 { tab.click("Undo") }
  expect stored_loop_text(tab) == recorded and path_ends(tab) == "89.00 55.00 to 89.00 35.00"
  for _ in 0..3 { tab.click("Redo") }
  tab.reload()
  tab.click("Stroke 1, at 0 s")
  expect path_ends(tab) == "71.00 55.00 to 71.00 35.00"
  tab.click("Stroke 2, at 4.2 s")
  for button in ["Earlier", "Later", "Lap of 4 s"] {
    tab.click(button)
    expect path_ends(tab) == "53.00 55.00 to 53.00 35.00"
  }
}

test "however it was made, a moved stroke sounds as the same push does from there" {
  set_time_limit(10m)
  (tab, way) = (open_harbor(), each(Way.slant, Way.curve, Way.flick, Way.swell_key))
  tab.click("Record")
  wait(7100ms - push_near_wall(tab, way, across: 18.0))
  made = notes_played(tab)
  for button in ["Clear the loop", "Record"] { tab.click(button) }
  wait(1500ms - push_near_wall(tab, way))
  for button in ["Stop", "Stroke 1, at 0 s", "Higher", "Play"] { tab.click(button) }
  wait(7100ms)
  played = notes_played(tab)
  expect not made.is_empty() and played.map(note => note.0) == made.map(note => note.0)
  for at, (_, from, to) in played {
    expect (from - made[at].1).abs() <= 1 and (to - made[at].2).abs() <= 1
  }
}

test "a stroke that's moved in a study solves it, and leaves free play's loop empty" {
  set_time_limit(3m)
  tab = open_harbor()
  open_study(tab, 1)
  tab.click("Record")
  drag(tab, (71.0, 55.0), (71.0, 35.0), 8)
  wait(4s)
  expect book(tab) == ["Am"] and tab.count(css(".goal.met")) == 0
  for button in ["Stop", "Stroke 1, at 0 s", "Higher", "Play"] { tab.click(button) }
  wait(3s)
  expect names(tab, "C", 2.5) and tab.count(css(".goal.met")) == 1
  open_study(tab, 0)
  expect strokes(tab).is_empty()
}

test "a stroke that's moved while the loop plays has its new chord on the next lap" {
  set_time_limit(3m)
  tab = open_harbor()
  loop_f(tab)
  wait(4300ms)
  tab.press("]")
  expect share_of_lap(tab, ".playhead").is_near(5.0 / 8.0, 0.003) and book(tab) == ["F"]
  wait(3s)
  expect_ghost_sets_out_from_71(tab)
  wait(3s)
  expect names(tab, "Am", 2.5) and book(tab) == ["F", "Am"]
}

test "with no stroke selected, Lower and Higher do nothing" {
  tab = open_harbor()
  tab.click("Record")
  drag(tab, (53.0, 55.0), (53.0, 35.0), 8)
  wait(500ms)
  tab.click("Stop")
  recorded = stored_loop_text(tab)
  expect tab.is_disabled("Lower") and tab.is_disabled("Higher") and recorded is not none
  for key in ["[", "]"] {
    tab.press(key)
    expect stored_loop_text(tab) == recorded
  }

  tab.click("Undo")
  expect strokes(tab).is_empty()
}

test "a move past this place's floats is refused, says why, and isn't a step of Undo" {
  set_time_limit(120s)
  tab = open_harbor()
  open_study(tab, 4)
  tab.click("Record")
  drag(tab, (130.0, 58.0), (135.0, 48.0), 2)
  tab.click("Stroke 1, at 0 s")
  (button, key, refusal, moved) = each(
    ("Lower", "[", "Any lower", "112.00 58.00 to 117.00 48.00"),
    ("Higher", "]", "Any higher", "148.00 58.00 to 153.00 48.00"),
  )

  tab.click(button)
  expect path_ends(tab) == moved and not tab.has_text(css(".stage"), "floats")
  tab.click(button)
  tab.press(key)
  expect path_ends(tab) == moved
  expect tab.texts(css(".caption")) == ["{refusal}, and the stroke would leave the floats."]
  tab.click("Undo")
  expect path_ends(tab) == "130.00 58.00 to 135.00 48.00"
  expect not tab.has_text(css(".stage"), "floats")
}

// A ghost sets out only at its stroke's moment, and finishes unless that goes or has a new path.

test "a ghost finishes through Later, sits that turn out, and sets out at the new moment next lap" {
  set_time_limit(3m)
  tab = open_harbor()
  record_a_minor(tab)
  for button in ["Stroke 1, at 0 s", "Play"] { tab.click(button) }
  wait(300ms)
  tab.click("Later")
  var rows = List<F64>()
  while ghost_row(tab) is some(row) {
    rows.push(row)
    wait(100ms)
  }

  expect rows == rows.sorted().reversed() and rows.last() == 35.0
  expect not becomes_true(7700ms - 100ms * rows.size, () => ghosts(tab) > 0)
  expect names(tab, "Am", 2.5)
  expect becomes_true(1s, () => ghosts(tab) == 1)
  expect (8.0 * share_of_lap(tab, ".playhead")).is_near(0.6, 0.05)
  wait(3s)
  expect names(tab, "Am", 3.0) and not names(tab, "Am", 2.5)
}

test "a move lifts the stroke's ghost out at once, until its moment comes round" {
  set_time_limit(3m)
  tab = open_harbor()
  loop_f(tab)
  wait(7700ms)
  expect ghosts(tab) == 1
  tab.click("Higher")
  expect share_of_lap(tab, ".playhead").is_near(0.4 / 8.0, 0.003)
  for _ in 0..76 {
    expect ghosts(tab) == 0
    wait(100ms)
  }

  expect_ghost_sets_out_from_71(tab)
}

test "a stroke that comes back, by Undo or from another tab, doesn't take its twin's ghost" {
  set_time_limit(5m)
  tab = open_harbor()
  click_at(tab, 71.0, 36.0)
  for key in ["r", "space"] { tab.press(key) }
  wait(2s)
  tab.press("space")
  wait(1500ms)
  tab.click("Stop")
  editor = if each(false, true) { open_harbor() } else { tab }
  for button in ["Stroke 1, at 0 s", "Remove the stroke"] { editor.click(button) }
  tab.click("Play")
  wait(7100ms)
  undisturbed = notes_played(tab)

  for button in ["Stop", "Play"] { tab.click(button) }
  wait(2100ms)
  editor.click("Undo")
  expect strokes(tab) == ["1 0 s", "2 2 s"] and ghosts(tab) == 1
  wait(5s)
  expect notes_played(tab) == undisturbed and names(tab, "Am", 4.4)
  expect tab.count(css(".lane-d3 rect, .lane-d5 rect")) == 0
  for (time, count) in [(900ms, 0), (100ms, 1), (1900ms, 0), (100ms, 1)] {
    wait(time)
    expect ghosts(tab) == count
  }
}

test "of two strokes that are exactly alike, the one that comes back is the one with no ghost" {
  set_time_limit(3m)
  tab = open_harbor()
  click_at(tab, 71.0, 36.0)
  for key in ["r", "space"] { tab.press(key) }
  wait(8s)
  tab.press("space")
  wait(1500ms)
  for button in ["Stop", "Play"] { tab.click(button) }
  wait(200ms)
  expect strokes(tab) == ["1 0 s", "2 0 s"] and ghosts(tab) == 2
  (removed, twin) = each((1, 2), (2, 1))
  for button in ["Stroke {removed}, at 0 s", "Remove the stroke", "Undo", "Redo", "Undo"] {
    tab.click(button)
  }

  expect ghosts(tab) == 1
  for button in ["Stroke {twin}, at 0 s", "Remove the stroke"] { tab.click(button) }
  expect ghosts(tab) == 0
}
