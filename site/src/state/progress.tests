import test_tabs { BrowserTab, becomes_true, css, open_tab, wait }
import ../helpers { book, drag, is_sounding, middle_of, open_harbor, open_study, placing, reef }

with test_tabs

fn goal(tab: BrowserTab) -> Text { tab.texts(css(".goal p")).join("") }

test "only the chord that's asked for solves a study, and that's remembered" {
  set_time_limit(120s)
  tab = open_harbor()
  open_study(tab, 1)
  expect goal(tab) == "Sound C4 E4 G4 together, and no others."
  expect tab.texts(css(".pipe.wanted .note")) == ["C4", "E4", "G4"]
  drag(tab, (35.0, 55.0), (35.0, 35.0), 8)
  expect becomes_true(3s, () => tab.texts(css(".heard")) == ["D minor D3 F3 A3"])
  expect tab.count(css(".solved")) == 0

  // Leaving calms the water.
  open_study(tab, 0)
  open_study(tab, 1)
  expect not is_sounding(tab)
  drag(tab, (89.0, 55.0), (89.0, 35.0), 8)
  expect becomes_true(3s, () => goal(tab) == "You sounded C4 E4 G4")
  tab.click("Next study")
  expect goal(tab) == "Sound G4 B4 D5 together, and no others."
  expect tab.texts(css(".unreachable .note")) == ["B4", "D5"]
  tab.reload()
  expect tab.texts(css(".solved")) == ["1"]
  expect tab.is_visible("Try study 2")
  expect book(tab) == ["Dm", "C"] and tab.is_visible("2 of 12")
}

test "README.md's first chord plays as it's told, for a quicker hand or a slower" {
  set_time_limit(120s)
  tab = open_tab("/")
  tab.set_frame_rate(10)
  for target in ["Study 1", "Hint"] { tab.click(target) }

  // The arrow is 18 cells long.
  (x, y) = middle_of(tab, css(".hint circle"))
  drag(tab, (x, y + 9.0), (x, y - 9.0), each(7, 10, 13))
  wait(3s)
  expect goal(tab) == "You sounded C4 E4 G4" and tab.texts(css(".heard")) == ["C major C4 E4 G4"]
  expect tab.is_visible("Mute")
}

test "following the hint by hand solves the bank shot" {
  set_time_limit(120s)
  tab = open_harbor()
  open_study(tab, 4)
  tab.click("Hint")
  expect placing(tab, ".hint-piece") == "translate(72 55) rotate(40)"
  expect middle_of(tab, css(".hint circle")).0.is_near(140.0, 0.1)
  drag(tab, (34.0, 76.0), (72.0, 55.0), 1)
  drag(tab, (72.0, 44.0), (79.0, 46.6), 1)
  drag(tab, (149.0, 53.0), (131.0, 53.0), 8)
  expect becomes_true(8s, () => goal(tab) == "You sounded A3 C4 E4")
}

test "a study's pieces can't be added to or removed, and its breakwater can't be moved" {
  tab = open_harbor()
  expect tab.is_visible("Add a reef")
  tab.click(css(".reef"))
  tab.click("Turn left")
  open_study(tab, 4)
  expect not tab.is_visible("Add a reef")
    and tab.is_disabled("Undo")
    and tab.is_disabled("Turn left")
  drag(tab, (128.0, 36.0), (100.0, 30.0), 1)
  expect placing(tab, ".breakwater") == "translate(128 36) rotate(0)"
  drag(tab, (34.0, 76.0), (72.0, 55.0), 1)
  expect tab.is_disabled("Remove")
  tab.click("Start over")
  expect reef(tab) == "translate(34 76) rotate(0)"
}

test "a study's pipes don't solve it while another sounds with them" {
  set_time_limit(120s)
  tab = open_harbor()
  open_study(tab, 1)
  drag(tab, (98.0, 65.0), (98.0, 45.0), 8)
  wait(10s)

  // C4, E4 and G4 never counted without B4.
  expect book(tab) == ["Cmaj7"] and tab.count(css(".goal.met, .solved")) == 0
  expect goal(tab) == "Sound C4 E4 G4 together, and no others."
}

test "A minor doesn't solve study 3, whose goal says that C4 has to be unreachable" {
  set_time_limit(120s)
  tab = open_harbor()
  open_study(tab, 3)
  drag(tab, (71.0, 75.0), (71.0, 55.0), 8)
  expect becomes_true(4s, () => tab.texts(css(".heard")) == ["A minor A3 C4 E4"])
  expect goal(tab) == "Sound A3 E4 together, and no others, with C4 unreachable."
}

fn is_c4_reachable(tab: BrowserTab) -> Bool { tab.texts(css(".unreachable .note")) != ["C4"] }

test "study 3 isn't solved by a C4 that dies away first, but only once its mouth is stopped" {
  set_time_limit(3m)
  tab = open_harbor()
  open_study(tab, 3)
  drag(tab, (71.0, 55.0), (71.0, 35.0), 8)
  wait(5s)
  expect book(tab) == ["Am"] and tab.count(css(".goal.met, .solved")) == 0
  tab.reload()
  tab.set_frame_rate(10)
  open_study(tab, 3)
  expect tab.count(css(".goal.met, .solved")) == 0

  drag(tab, (115.0, 50.0), (71.0, 12.0), 1)
  tab.click("Calm the water")
  drag(tab, (71.0, 60.0), (71.0, 40.0), 8)
  wait(5s)
  expect is_c4_reachable(tab) and tab.count(css(".goal.met, .solved")) == 0

  drag(tab, (71.0, 12.0), (71.0, 6.0), 1)
  tab.click("Calm the water")
  drag(tab, (71.0, 55.0), (71.0, 35.0), 8)
  expect becomes_true(3s, () => goal(tab) == "You sounded A3 E4")
  expect not is_c4_reachable(tab) and tab.texts(css(".solved")) == ["3"]
}

test "six laps of a swell don't solve study 3, and the first lap with C4 stopped does" {
  set_time_limit(3m)
  tab = open_harbor()
  open_study(tab, 3)
  for button in ["Lap of 4 s", "Record"] { tab.click(button) }
  drag(tab, (71.0, 58.0), (71.0, 38.0), 8)
  wait(24s)
  expect book(tab).has("Am") and tab.count(css(".goal.met, .solved")) == 0
  tab.click("Stop")
  drag(tab, (115.0, 50.0), (71.0, 6.0), 1)
  tab.click("Play")
  expect becomes_true(4s, () => goal(tab) == "You sounded A3 E4")
}

test "study 3 stays solved if it was saved so, whatever happens there next" {
  set_time_limit(120s)
  tab = open_harbor()
  tab.store(:local, "achievements", `{"solved":["missing_third"],"chords":[]}`)
  open_study(tab, 3)
  drag(tab, (71.0, 55.0), (71.0, 35.0), 8)
  wait(4s)
  expect tab.count(css(".goal.met")) == 0
  tab.reload()
  expect tab.texts(css(".solved")) == ["3"] and book(tab) == ["Am"]
}
