import test_tabs { BoundingBox, BrowserTab, becomes_true, css, open_tab, wait }
import ./helpers {
  color_at, drag, is_sounding, lay, middle_of, open_harbor, open_study, trace_c4, water,
}
import ./rules/pieces { Piece }

with test_tabs

test "a drag raises a crest in front of the paddle, and hovering doesn't" {
  tab = open_harbor()
  tab.point_at(water, 60.0, 70.0)
  wait(100ms)
  tab.point_at(water, 60.0, 50.0)
  wait(500ms)
  expect 60 < color_at(tab, 60.0, 50.0).g < 72
  drag(tab, (60.0, 68.0), (60.0, 50.0), 8)
  expect color_at(tab, 60.0, 50.0).g > 120
  expect 60 < color_at(tab, 140.0, 85.0).g < 72
}

test "a swell lights the three pipes that it's aimed at, names their chord, and dies away" {
  tab = open_harbor()
  expect tab.texts(css(".pipe .note")) == ["D3", "F3", "A3", "C4", "E4", "G4", "B4", "D5"]
  drag(tab, (89.0, 62.0), (89.0, 42.0), 8)
  expect not is_sounding(tab)
  expect becomes_true(3s, () => tab.texts(css(".pipe.sounding .note")) == ["C4", "E4", "G4"])

  // A gauge is past its notch, at 4, just when its pipe sounds.
  past_notch = List.filled_by(8, at => gauge(tab, at + 1) > 4.0)
  expect past_notch == [false, false, false, true, true, true, false, false]
  lit_openings = tab.bounding_boxes(css(".opening.sounding"))
  expect lit_openings.size == 3
    and middle_of(tab, css(":nth-child(2 of .opening.sounding)")).0.is_near(89.0, 0.1)
  wait(300ms)

  // A pipe is 45% full at rest.
  expect share_filled(tab, 5) > 0.7 and share_filled(tab, 1).is_near(0.45, 0.02)
  expect tab.texts(css(".heard")) == ["C major C4 E4 G4"]
  wait(6s)
  expect not is_sounding(tab)
}

fn share_filled(tab: BrowserTab, pipe_number: Int) -> F64 {
  pipe = ".pipe:nth-child({pipe_number})"
  tab.bounding_box(css("{pipe} .column")).height / tab.bounding_box(css("{pipe} .bore")).height
}

fn gauge(tab: BrowserTab, pipe_number: Int) -> F64 {
  width = tab.attribute(css(".pipe:nth-child({pipe_number}) .rise"), "width")
  width?.to_float() else panic("a gauge has a width")
}

// The number of bright crests in a line that runs out from the wall.
fn crests(tab: BrowserTab) -> Int {
  is_bright = List.filled_by(20, at => color_at(tab, 80.0, 44.0 + 2.0 * F64(at)).g > 95)
  var count = 0
  for at in 1..20 {
    if is_bright[at] and not is_bright[at - 1] { count += 1 }
  }

  count
}

test "a slow screen's long jumps are a swell if they're slow, and chop if they're fast" {
  set_time_limit(120s)
  tab = open_harbor()
  (frames, expected) = each((4, 1), (1, 3))
  drag(tab, (80.0, 86.0), (80.0, 58.0), frames)
  wait(300ms)
  expect crests(tab) == expected
}

// test/sound.mjs listens to the sound itself.
test "the first push turns the sound on, but no push undoes Mute" {
  tab = open_harbor()
  expect tab.is_visible("Turn on sound")
  drag(tab, (89.0, 62.0), (89.0, 42.0), 1)
  tab.click("Mute")
  drag(tab, (89.0, 62.0), (89.0, 42.0), 1)
  tab.click("Turn on sound")
  expect tab.is_visible("Mute")
}

test "the sea plays at first, earns no chords, and gives way to a push" {
  set_time_limit(120s)
  tab = open_tab("/")
  tab.set_frame_rate(10)
  expect tab.is_checked("Let the sea play")
  expect tab.texts(css(".caption")) == ["Drag through the water, toward the pipes"]
  expect becomes_true(
    4s,
    () => tab.count(css(".heard strong")) == 1 and tab.texts(css(".heard strong")) != [""],
  )
  expect tab.is_visible("0 of 12")
  drag(tab, (89.0, 62.0), (89.0, 52.0), 2)
  expect not tab.is_checked("Let the sea play") and not tab.has_text(css(".stage"), "Drag")
}

const wall_across = [30, 80, 130].map(x => Piece { kind: :breakwater, x, y: 60 })

test "a stroke that can do nothing says why" {
  tab = open_harbor()
  tab.point_at(water, 80.0, 15.0)
  tab.pointer_down()
  expect tab.texts(css(".caption")) == ["The paddle stays inside the floats."]
  tab.pointer_up()

  lay(tab, wall_across)
  tab.point_at(water, 80.0, 45.0)
  tab.pointer_down()
  expect tab.texts(css(".caption")) == ["This water is walled off from the sea, and lies slack."]
  expect tab.count(css(".unreachable")) == 8
}

test "however it's pushed, slack water is explained, and open water isn't" {
  set_time_limit(120s)
  tab = open_harbor()
  lay(tab, wall_across)
  way = each("mouse", "finger", "space", "f")
  for (y, is_slack) in [(45.0, true), (70.0, false)] {
    tab.point_at(water, 80.0, y)
    match way {
      "mouse" => tab.pointer_down()
      "finger" => tab.finger_down(water, 80.0, y)
      else => tab.press_in(water, way)
    }

    wait(1500ms)
    expect tab.has_text(css(".stage"), "lies slack") == is_slack
    if way == "mouse" { tab.pointer_up() }
    if way == "finger" { tab.finger_up() }
  }
}

test "the page fits a small phone, and a laptop's window with no scrolling" {
  tab = open_harbor()
  expect tab.bounding_box(css("main")).height <= 800.0
  tab.resize(340, 720)
  expect not tab.overflows_horizontally(css("html"))
  expect tab.bounding_box(water).width > 320.0
}

fn bottom(box: BoundingBox) -> F64 { box.y + box.height }

test "on a laptop, the loop's buttons take one row, and How to play needs no scrolling" {
  tab = open_harbor()
  buttons = tab.bounding_boxes(css(".controls button"))
  expect buttons.size == 12 and buttons.all(button => button.y < bottom(buttons[0]))
  tab.click("How to play")
  dialog = tab.bounding_box(css("dialog"))
  expect dialog.y >= 0.0 and bottom(dialog) <= 800.0
  expect bottom(tab.bounding_box(css("dialog .columns"))) + 24.0 <= bottom(dialog)
}

test "in every place, the opening caption is in the water, and clear of the floats and the paddle" {
  set_time_limit(120s)
  tab = open_harbor()
  (width, height) = each((1280, 800), (390, 800), (340, 720))
  tab.resize(width, height)
  for number in 0..=6 {
    open_study(tab, number)
    expect tab.texts(css(".caption")) == ["Drag through the water, toward the pipes"]
    (caption, picture) = (tab.bounding_box(css(".caption")), tab.bounding_box(water))
    expect caption.y > picture.y + picture.height * 4.0 / 96.0
    for other in [".floats", ".paddle"] {
      expect bottom(caption) < tab.bounding_box(css(other)).y - 1.0
    }
  }
}

test "on a phone, the notes can be read, and the trace's and the loop's buttons are below the water" {
  set_time_limit(120s)
  tab = open_harbor()
  tab.resize(390, 800)
  expect tab.bounding_boxes(css(".pipe .note")).all(note => note.height >= 15.0)
  tab.click("Record")
  tab.press_in(water, "f")
  trace_c4(tab)
  (picture, panel) = (tab.bounding_box(water), tab.bounding_box(css(".trace")))
  for button in tab.bounding_boxes(css(".strokes button, .controls button")) {
    expect bottom(picture) <= button.y and bottom(button) <= panel.y
  }

  // However far the page is scrolled, the water and the trace's buttons are both in sight.
  for _ in 0..3 {
    (scene, buttons) = (tab.bounding_box(css(".scene")), tab.bounding_boxes(css(".spots button")))
    expect scene.y >= 0.0 and buttons.size == 3
    expect buttons.all(button => bottom(scene) <= button.y and bottom(button) <= 800.0)
    tab.scroll_by(css(".trace"), 0.0, 300.0)
  }

  expect tab.bounding_box(css("h1")).y < -300.0 and not tab.overflows_horizontally(css("html"))
}

test "each study's tab says that it's a study" {
  tab = open_harbor()
  words = tab.bounding_boxes(css("[role=tab] .study"))
  expect tab.texts(css("[role=tab] .study")) == List.filled(6, "Study")
  expect words.all(word => word.width > 25.0)
}

test "random use breaks nothing" {
  set_time_limit(3m)
  open_harbor().run_random_steps(25)
}
