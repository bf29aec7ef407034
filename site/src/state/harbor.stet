// The moving parts of the harbor, and the clock that moves them.
import ../rules/chart { Chart }
import ../rules/chords { Chord, Ear }
import ../rules/ocean
import ../rules/organ { Organ }
import ../rules/paddle { Manner, Paddle }
import ../rules/pipes { Pipe }
import ../rules/point { Point }
import ../rules/sea { ticks_a_second }
import ./layout
import ./looping
import ./progress

// A hidden tab gets no frames, and a slow one mustn't fall ever further behind.
const most_ticks_a_frame = 6

// The first screen has a swell on its way already, which set out this many ticks before.
const head_start = 220

const ticks_to_read = 3 * ticks_a_second

pub var organ = Organ.calm(Chart(layout.pieces))
pub var paddle = Paddle(progress.setting.floats)
pub var ticks = 0

// The latest pipes to have sounded together.
pub var last_heard: List<Pipe> = []
var last_chord_tick = -ticks_to_read
var ear = Ear()

var last_drag_tick = 0

// Who is making the waves. The sea counts the ticks for which it has been playing, and its last
// swells may outlast it. While a person is playing, every wave is theirs.
type Player = sea(Size) | person | nobody

var player: Player = if Window.matches_media("(prefers-reduced-motion: reduce)") {
  :nobody
} else {
  :sea(0)
}

pub var has_pushed = false
pub live is_sea_playing = @player is :sea(_)

// A loop never plays along with the sea, so its chords always count.
tested claim not looping.looper.is_playing() or @player == :person

pub fn let_sea_play(is_on: Bool) {
  if is_on { looping.stop() }
  @player = if is_on { :sea(0) } else { :nobody }
}

pub fn calm() { @organ = Organ.calm(@organ.sea.chart) }

// The sea gives way as soon as a person pushes, and takes its waves with it.
fn take_over() {
  if @player != :person { calm() }
  (@player, @has_pushed) = (:person, true)
}

// A loop starts on calm water, and its waves are a person's own.
pub fn make_way_for_loop() {
  take_over()
  calm()
}

// Call this on coming to another place, so that no wave is carried over to it.
pub fn start_afresh() {
  @organ = Organ.calm(Chart(layout.pieces))
  @paddle = Paddle(progress.setting.floats)
  @player = :nobody
  (@ear, @last_heard, @last_chord_tick) = (Ear(), [], -ticks_to_read)
}

pub fn carry_paddle(place: Point) {
  @paddle.carry_to(place)
  looping.note_carry()
  @last_drag_tick = @ticks
}

pub fn turn_paddle(degrees: Int) { @paddle.aim(@paddle.heading.degrees() + F64(degrees)) }

// A slow screen reports a gentle drag as a few long jumps, which mustn't be taken for flicks.
pub fn drag_paddle(hand: Point) {
  is_push = @paddle.is_pulled_by(hand)
  if is_push { take_over() }
  @paddle.drag_to(hand, (@ticks - @last_drag_tick).clamp(1, most_ticks_a_frame))
  looping.note_drag(@paddle, is_push)
  @last_drag_tick = @ticks
}

pub fn stroke(end: Point, degrees: F64, manner: Manner) {
  take_over()
  @paddle.stroke(end, degrees, manner)
  looping.note_stroke(@paddle)
}

task follow_layout {
  restart on layout.pieces

  @organ.rechart(Chart(layout.pieces))
}

// The water always moves in ticks of one length, so it behaves alike on every screen.
task keep_time {
  if @is_sea_playing {
    for _ in 0..head_start { tick() }
  }

  var last_frame = await Window.next_frame()
  var ticks_owed = 0.0
  loop {
    now = await Window.next_frame()
    ticks_owed += min((now - last_frame) * F64(ticks_a_second) / 1000.0, F64(most_ticks_a_frame))
    last_frame = now
    while ticks_owed > 0.5 {
      tick()
      ticks_owed -= 1.0
    }
  }
}

fn tick() {
  if @player is :sea(elapsed) {
    ocean.roll_in(edit @organ, elapsed)
    @player = :sea(elapsed + 1)
  }

  looping.tick(edit @organ)
  @paddle.tick(edit @organ)
  @organ.tick()
  @ticks += 1
  sounding = @organ.sounding()
  has_just_counted = @ear.hear(sounding)
  looping.note_heard(sounding, has_just_counted)
  if has_just_counted {
    show_heard(sounding)
    if @player == :person { progress.note_heard(sounding, @organ.sea.chart) }
  }
}

// A chord's name stays up for long enough to read, through the stray notes that follow it.
fn show_heard(pipes: [Pipe]) {
  is_chord = Chord.made_by(pipes) is not none
  if is_chord { @last_chord_tick = @ticks }
  if is_chord or @ticks > @last_chord_tick + ticks_to_read { @last_heard = pipes }
}
