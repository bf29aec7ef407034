import ./chart { Chart }
import ./grid
import ./helpers { anywhere }
import ./paddle { Manner }
import ./pieces { Piece }
import ./point { Point }

// A looper and a person's paddle on one water, with Record on.
data Rig { looper: Looper, paddle: Paddle, organ: Organ }

fn recording(seconds: loops.Lap = 8) -> Rig {
  var looper = Looper.stopped(anywhere, Loop { seconds })
  looper.set_recording(true)
  Rig { looper, paddle: Paddle(anywhere), organ: Organ.calm(Chart([])) }
}

fn Rig.wait(edit self, ticks: Int) {
  for _ in 0..ticks {
    @looper.tick(edit @organ)
    @paddle.tick(edit @organ)
    @organ.tick()
  }
}

fn Rig.push(edit self, x: F64, manner: Manner = :swell) -> ignorable Bool {
  @paddle.stroke(Point { x, y: 40.0 }, 0.0, manner)
  @looper.begin_push(@paddle, false)
}

fn Rig.drag_to(edit self, y: F64) {
  @paddle.drag_to(Point { x: 80.0, y }, 4)
  @looper.follow_drag(@paddle)
}

fn Rig.replay(edit self) {
  @looper.play()
  (@paddle, @organ) = (Paddle(anywhere), Organ.calm(Chart([])))
}

// This tab says what it changed, and another doesn't, so the tests of an edit try both.
type Editor = this_tab | other_tab

fn Editor.hand_over(self, edit looper: Looper, revised: Loop, detail: Detail) {
  match self {
    :this_tab => looper.revise(revised, detail)
    :other_tab => looper.follow_other_tab(revised)
  }
}

fn Rig.change(edit self, editor: Editor, change: loops.Edit) {
  editor.hand_over(edit @looper, @looper.kept.edited(change), change.detail())
}

fn Rig.ghosts(self) -> List<Int> { [0, 1, 2].filter(at => @looper.ghost(at) is not none) }
fn Rig.moments(self) -> List<Int> { @looper.kept.strokes.map(stroke => Int(stroke.moment)) }

test "an empty loop waits for its first push, and a stroke first repeats a lap later" {
  var rig = recording(seconds: 4)
  rig.wait(30)
  expect not rig.looper.is_playing()
  rig.push(53.0)
  var began = List<(Int, Int)>()
  for tick in 0..720 {
    if tick == 230 { rig.push(89.0) }
    before = rig.ghosts()
    rig.wait(1)
    began.append(rig.ghosts().filter(at => not before.has(at)).map(at => (tick, at)))

    // The second stroke crosses the lap's end, where the first one overlaps it.
    if tick == 490 { expect rig.ghosts() == [0, 1] }
  }

  expect rig.moments() == [0, 920] and began == [(240, 0), (470, 1), (480, 0), (710, 1)]
}

type Gap = Int where 0 <= it <= 70
type Pushes = List<(u8, Manner, Gap)> where 1 <= it.size <= 3

test "pushes that follow or interrupt each other are played again to the last digit" (
  pushes: Pushes,
) {
  set_time_limit(120s)
  var rig = recording(), ticks = 50
  for (x, manner, gap) in pushes {
    rig.push(F64(x), manner: manner)
    rig.wait(gap)
    ticks += gap
  }

  rig.wait(50)
  made = copy rig.organ.sea.level
  rig.replay()
  rig.wait(ticks)
  expect rig.organ.sea.level == made
}

test "a push that's made across a ghost's stroke is played again to the last digit" {
  var rig = recording()
  rig.push(80.0)
  rig.wait(70)
  rig.replay()
  rig.looper.set_recording(true)
  rig.wait(10)
  rig.push(84.0)
  rig.wait(70)
  made = copy rig.organ.sea.level
  rig.replay()
  rig.wait(80)
  expect rig.organ.sea.level == made
}

test "Stop keeps a stroke as far as it got, and turning Record off keeps a push whole" {
  var rig = recording()
  rig.push(53.0)
  whole = copy rig.looper.kept.strokes[0].gesture.hands
  rig.wait(20)
  stops = each(true, false)
  if stops { rig.looper.stop() } else { rig.looper.set_recording(false) }
  rig.wait(70)
  expect rig.looper.kept.strokes[0].gesture.hands == whole[..if stops { 20 } else { 61 }]
  expect not rig.looper.is_recording and rig.looper.is_playing() == not stops
}

test "a drag is one stroke through a pause, until Record is turned off" {
  var rig = recording()
  rig.drag_to(46.0)
  expect rig.looper.begin_push(rig.paddle, true)
  rig.wait(100)
  rig.drag_to(42.0)
  rig.looper.set_recording(false)
  rig.wait(4)
  rig.drag_to(30.0)
  heights = rig.looper.kept.strokes[0].gesture.hands.map(hand => hand.y)
  expect heights
    == [49.0, 48.0, 47.0] + List.filled(97, 46.0) + [45.0, 44.0, 43.0] + List.filled(17, 42.0)
}

test "a ninth push isn't kept, until there's room" {
  var rig = recording()
  for _ in 0..8 { expect rig.push(53.0) and not rig.looper.has_refused }
  expect not rig.push(89.0) and rig.looper.has_refused and rig.moments().size == 8
  rig.change(each(Editor.all), :remove(2))
  expect not rig.looper.has_refused and rig.push(89.0)
}

test "an edit takes away only the ghost of a stroke that has gone, or gone to another pipe" {
  var rig = recording()
  for x in [30.0, 80.0, 130.0] {
    rig.push(x)
    rig.wait(61)
  }

  rig.replay()
  rig.wait(70)
  (change, ghosts) = each(
    (loops.Edit.remove(0), [0].list()),
    (loops.Edit.remove(1), List<Int>()),
    (loops.Edit.nudge(1, :earlier), [1].list()),
    (loops.Edit.shift(0, :higher), [1].list()),
    (loops.Edit.shift(1, :higher), List<Int>()),
    (loops.Edit.set_lap(16), [1].list()),
    (loops.Edit.clear, List<Int>()),
  )

  rig.change(each(Editor.all), change)
  rig.wait(1)
  expect rig.ghosts() == ghosts and ghosts.all(at => rig.looper.ghost(at)?.position.x == 80.0)
  expect rig.looper.is_playing() == (change != :clear)
}

test "a stroke that's moved onto its twin loses its ghost, and doesn't take the twin's" {
  var rig = recording(seconds: 4)
  rig.push(53.0)
  first = copy rig.looper.kept.strokes[0]
  rig.looper.follow_other_tab(
    Loop { seconds: 4, strokes: [first, first] }.edited(:shift(1, :higher))
  )
  rig.replay()
  rig.wait(10)
  (moved, way, x) = each((0, loops.Shift.higher, 71.0), (1, loops.Shift.lower, 53.0))
  rig.change(each(Editor.all), :shift(moved, way))
  expect rig.looper.kept.strokes[0] == rig.looper.kept.strokes[1]
  for _ in 10..240 {
    expect rig.looper.ghost(moved) is none
    rig.wait(1)
  }

  rig.wait(1)
  expect rig.ghosts() == [0, 1] and rig.looper.ghost(moved)?.position.x == x
}

test "a stroke that's moved while it's being made stays whole, and first repeats a lap later" {
  var rig = recording(seconds: 4)
  rig.push(53.0)
  ticks = each(0, 20)
  rig.wait(ticks)
  moved = rig.looper.kept.edited(:shift(0, :higher))
  each(Editor.all).hand_over(edit rig.looper, moved, :path(0))
  rig.looper.lift_paddle()
  for _ in ticks..240 {
    rig.wait(1)
    expect rig.ghosts().is_empty()
  }

  rig.wait(1)
  expect rig.looper.ghost(0)?.position.x == 71.0 and rig.looper.kept == moved
}

test "a drag whose stroke was undone changes no other" {
  var rig = recording()
  rig.push(53.0)
  rig.wait(70)
  before = copy rig.looper.kept
  rig.drag_to(46.0)
  expect rig.looper.begin_push(rig.paddle, true)
  each(Editor.all).hand_over(edit rig.looper, before, :removed(1))
  rig.drag_to(30.0)
  rig.looper.stop()
  expect rig.looper.kept == before
}

// A hand that goes round these places over and over, with a tick for each.
type Scribble = List<(u8, u8)> where 1 <= it.size <= 4
type Score = List<(Part, Scribble)> where 1 <= it.size <= 3

fn scribbled(scribble: Scribble, ticks: Size) -> Gesture {
  places = scribble.map(((x, y)) => anywhere.nearest(Point { x: F64(x), y: F64(y) / 2.0 }))
  hands = List.filled_by(ticks, tick => places[tick % places.size])
  Gesture { start: paddle.Stance { position: anywhere.middle() }, hands }
}

// The water stays low on every lap, and never gets behind a wall.
fn expect_bounded(strokes: loops.Strokes, laps: Int) {
  wall = [30, 80, 130].map(x => Piece { kind: :breakwater, x, y: 20 })
  var organ = Organ.calm(Chart(wall + [Piece { kind: :sandbank, x: 80, y: 60 }]))
  var looper = Looper.stopped(anywhere, Loop { seconds: 4, strokes })
  looper.play()
  for tick in 0..240 * laps {
    looper.tick(edit organ)
    organ.tick()
    expect organ.sounding().is_empty() and organ.sea.level[grid.cell_at(80, 10)] == 0.0
    if tick % 20 == 0 { expect organ.sea.level.all(level => level.abs() < 3.0) }
  }
}

test "no loop of scribbles makes the water run away" (score: Score) {
  set_time_limit(120s)
  expect_bounded(score.map(((moment, it)) => KeptStroke { moment, gesture: scribbled(it, 8) }), 2)
}

test "eight of the longest swells, in step with each other, leave the water low after forty laps" {
  set_time_limit(5m)
  strokes = List.filled_by(8, at => {
    hands =
      List.filled_by(180, tick => Point { x: 17.0 + 18.0 * F64(at), y: 90.0 - 0.33 * F64(tick) })
    KeptStroke {
      moment: 0,
      gesture: Gesture { start: paddle.Stance { position: hands[0] }, hands },
    }
  })

  expect_bounded(strokes, 40)
}

test "Stop doesn't shorten a drag that was let go, or a push that Record was turned off for" {
  var rig = recording()
  is_drag = each(true, false)
  rig.paddle.drag_to(Point { x: 80.0, y: 30.0 }, 6)
  expect rig.looper.begin_push(rig.paddle, is_drag)
  rig.wait(2)
  if is_drag { rig.looper.end_drag() } else { rig.looper.set_recording(false) }
  rig.looper.stop()
  rig.wait(38)
  made = copy rig.organ.sea.level
  rig.replay()
  rig.wait(40)
  expect rig.organ.sea.level == made
}

// A plain model of the ghosts, in which each stroke has a name that it keeps through any edit.
data Named { name: Int, stroke: KeptStroke }
data Model { strokes: List<Named>, steps_taken: Map<Int, Int> = Map(), ticks: Int = 0 }

fn Model.kept(self) -> Loop { Loop { seconds: 4, strokes: @strokes.map(it => it.stroke) } }

fn Model.go_on_with(edit self, revised: [Named]) {
  for was in @strokes {
    is_same = revised.any(it => it.name == was.name and it.stroke.gesture == was.stroke.gesture)
    if not is_same { _ = @steps_taken.swap_remove(was.name) }
  }

  @strokes = revised
}

fn Model.tick(edit self) {
  for it in @strokes {
    match @steps_taken.get(it.name) {
      none => if @ticks % 240 == it.stroke.moment / 4 { @steps_taken[it.name] = 1 }
      some(100) => _ = @steps_taken.swap_remove(it.name)
      some(steps) => @steps_taken[it.name] = steps + 1
    }
  }

  @ticks += 1
}

type Which = Int where 0 <= it < 4
type Pause = Int where 0 <= it <= 30
type Deed = nudge(Which, loops.Nudge) | shift(Which, loops.Shift) | remove(Which) | undo
type Session = List<(Pause, Deed)> where 8 <= it.size <= 16

fn has_twins(strokes: [Named]) -> Bool {
  strokes.any(one => strokes.count(other => other.stroke == one.stroke) > 1)
}

// Strokes that stay in one place for 100 ticks, so that one edit can make two of them alike.
const near_twins: List<Named> = List.filled_by(4, name => {
  (moment, x) = [(0, 53.0), (60, 53.0), (60, 71.0), (120, 53.0)][name]
  place = Point { x, y: 50.0 }
  gesture = Gesture { start: paddle.Stance { position: place }, hands: List.filled(100, place) }
  Named { name, stroke: KeptStroke { moment, gesture } }
})

test "through any edits, a ghost sets out at its own stroke's moment, and goes to the end" (
  session: Session,
  editor: Editor,
) {
  set_time_limit(5m)
  var model = Model { strokes: near_twins }, past = List<(List<Named>, Detail)>()
  var looper = Looper.stopped(anywhere, model.kept()), organ = Organ.calm(Chart([]))
  looper.play()
  for (pause, deed) in session + [(30, Deed.undo)] {
    for _ in 0..pause {
      looper.tick(edit organ)
      model.tick()
      expect looper.turns.map(turn => if turn is :pushing(ghost) { Int(ghost.ticks) } else { 0 })
        == model.strokes.map(it => model.steps_taken.get(it.name) else 0)
    }

    count = model.strokes.size
    change: loops.Edit? = match deed {
      :nudge(at, way) => :nudge(at % count, way)
      :shift(at, way) => :shift(at % count, way)
      :remove(at) if count > 1 => :remove(at % count)
      else => none
    }

    (revised, detail) = if change is some(chosen) {
      edited = model.kept().edited_inside(chosen, anywhere) else continue
      var strokes = model.strokes
      if chosen is :remove(at) { _ = strokes.remove(at) }
      for at, stroke in edited.strokes { strokes[at].stroke = stroke }

      // A loop by itself doesn't say which of two strokes that are exactly alike has come or gone.
      if editor == :other_tab and has_twins(strokes) { continue }
      past.push((model.strokes, chosen.detail().undone()))
      (strokes, chosen.detail())
    } else {
      past.pop() else continue
    }

    model.go_on_with(revised)
    editor.hand_over(edit looper, model.kept(), detail)
  }
}

test "another tab's strokes share out no ghost, even if they're exactly alike or several changed" {
  (first, later, other) = (near_twins[0].stroke, near_twins[1].stroke, near_twins[2].stroke)
  var rig = recording()
  rig.looper.follow_other_tab(Loop { strokes: [first, other] })
  rig.replay()
  rig.wait(10)
  (strokes, ghosts) = each(
    ([first, first, other].list(), [0].list()),
    ([other, later, first].list(), [2].list()),
    ([later].list(), [0].list()),
    ([other].list(), List<Int>()),
  )

  rig.looper.follow_other_tab(Loop { strokes })
  expect rig.ghosts() == ghosts
}
