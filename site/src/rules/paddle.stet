// The paddle, which turns the movement of a hand into waves.
import json { Json }
import math { tau }
import ./grid { Cell, Layer, cell_count }
import ./organ { Organ }
import ./point { Point }
import ./sea { Sea, wave_speed }
import ./sight { is_clear, is_walled_from }

// The two ways to push. `speed` is that of a typical stroke, in cells a tick.
pub table Manner | label: Str | wavelength: F64 | height: F64 | speed: F64 {
  swell          | "Swell"    | 48.0            | 1.0         | 0.4
  chop           | "Chop"     | 11.0            | 0.5         | 4.5
}

// A stroke is all swell below the first of these speeds, and all chop above the second.
const gentle_speed = 1.2
const flick_speed = 2.4

// Below this speed, the waves are lower.
const full_height_speed = 0.3

// Each tick, the paddle closes this much of the gap to the hand.
const following = 0.4

// So it comes to rest within this many ticks of the hand, even from right across the harbor.
const ticks_to_settle = 16

// How far the blade's pull reaches to each side.
const half_span = 16.0

pub const stroke_length = 18.0

// A straight stroke of that length.
pub data Stroke { middle: Point, degrees: F64 }

pub fn Stroke.start(self) -> Point { @middle - Point.toward(@degrees) * (stroke_length / 2.0) }
pub fn Stroke.end(self) -> Point { @middle + Point.toward(@degrees) * (stroke_length / 2.0) }

// The floats rope off the part of the harbor that the paddle is kept in.
pub data Floats { left: F64, top: F64, right: F64, bottom: F64 } where left < right and top < bottom

pub fn Floats.nearest(self, point: Point) -> Point {
  claim @left <= result.x <= @right and @top <= result.y <= @bottom

  Point {
    x: point.x.max_ignoring_nan(@left).min_ignoring_nan(@right),
    y: point.y.max_ignoring_nan(@top).min_ignoring_nan(@bottom),
  }
}

pub fn Floats.has(self, point: Point) -> Bool {
  claim result == (@left <= point.x <= @right and @top <= point.y <= @bottom)

  @nearest(point) == point
}

pub fn Floats.middle(self) -> Point { Point { x: @left + @right, y: @top + @bottom } / 2.0 }

pub type Paddle {
  pub readonly floats: Floats,
  pub readonly position: Point,
  pub readonly heading: Point = Point { y: -1.0 },
  // From 0 for a swell to 1 for chop.
  pub readonly choppiness: F64 = 0.0,
  // Where the hand will be at each coming tick, with the next one last.
  route: List<Point> = [],
  // Where the blade is in the wave that it's making, in radians from a crest.
  phase: F64 = 0.0,
}
  // Not even rounding takes it past the floats, or a loop that kept that would be refused later.
  claim @floats.has(@position)
  claim every hand in @route { @floats.has(hand) }

// All that a paddle brings to its next stroke. The rest of the wave is the hand's doing.
pub data Stance { position: Point, choppiness: F64 = 0.0, phase: F64 = 0.0 }
pub Stance is Json

pub fn Paddle.new(floats: Floats) -> Paddle {
  Paddle.in_stance(floats, Stance { position: floats.middle() })
}

pub fn Paddle.in_stance(floats: Floats, stance: Stance) -> Paddle {
  Stance { position, choppiness, phase } = stance
  Paddle { floats, position: floats.nearest(position), choppiness, phase }
}

pub fn Paddle.stance(self) -> Stance {
  Stance { position: @position, choppiness: @choppiness, phase: @phase }
}

// Where the hand will be at each coming tick, if it's left alone until the paddle is at rest.
pub fn Paddle.way_ahead(self) -> List<Point> {
  claim every hand in result { @floats.has(hand) }

  @route.reversed() + List.filled(ticks_to_settle, @route.first() else @position)
}

pub fn Paddle.is_moving(self) -> Bool { not @route.is_empty() }

// Whether a hand at this place would draw the paddle through the water, however slightly.
pub fn Paddle.is_pulled_by(self, hand: Point) -> Bool { @floats.nearest(hand) != @position }

// Moves the paddle above the water, which ends any stroke and makes no wave.
pub fn Paddle.carry_to(edit self, place: Point) {
  self = Paddle { floats: @floats, position: @floats.nearest(place), heading: @heading }
}

pub fn Paddle.aim(edit self, degrees: F64) { @heading = Point.toward(degrees) }

// Starts the paddle through the water, after a hand that took this many ticks to get to `place`.
pub fn Paddle.drag_to(edit self, place: Point, ticks: Int) {
  require ticks >= 1

  end = @floats.nearest(place)
  step = (end - (@route.first() else @position)) / F64(ticks)
  @route = List.filled_by(ticks, before => @floats.nearest(end - step * F64(before)))
}

// Starts a straight stroke that ends at `end`, as a steady hand would make it. If the floats leave
// no room behind, it starts at them and ends further on, so that it keeps its length and its aim.
pub fn Paddle.stroke(edit self, end: Point, degrees: F64, manner: Manner) {
  @aim(degrees)
  @carry_to(end - @heading * stroke_length)
  ticks = (stroke_length / manner.speed).round().to_int_clamped(1, 100)
  @drag_to(@position + @heading * stroke_length, ticks)
}

pub fn Paddle.tick(edit self, edit organ: Organ) {
  claim if not old @is_moving() { identical(organ, old organ) }
  claim never uses Organ.stir except [Paddle.push]
  claim @floats == old @floats

  hand = @route.pop() else return
  gap = hand - @position
  if gap.length() < 0.1 {
    @position = hand
    return
  }

  if @route.is_empty() { @route.push(hand) }

  speed = gap.length() * following
  @heading = gap / gap.length()

  // Choppiness is slow to wear off, or the end of every flick would raise a swell.
  @choppiness =
    max((speed - gentle_speed) / (flick_speed - gentle_speed), @choppiness - 0.03).clamp(0.0, 1.0)

  // A fast blade is moved in short hops, so that it skips no water.
  hops = (speed / 1.5).ceil().to_int_clamped(1, 60)
  for _ in 0..hops {
    distance = speed / F64(hops)
    @position = @floats.nearest(@position + @heading * distance)

    // The wave runs on at its own speed, and the blade keeps in step with it. Over shallows, both
    // the speed and the wavelength are less.
    local_speed = organ.sea.speed_at(grid.cell_under(@position))
    wavelength = @blend(Manner.swell.wavelength, Manner.chop.wavelength) * local_speed / wave_speed
    @phase += tau * (distance - local_speed / F64(hops)) / wavelength
    @push(edit organ, wavelength, distance, min(speed / full_height_speed, 1.0))
  }
}

fn Paddle.blend(self, swell: F64, chop: F64) -> F64 { swell + (chop - swell) * @choppiness }

// Draws the water around the blade toward a wave. However wildly the paddle is moved, it adds
// nothing to water that's already that high.
fn Paddle.push(self, edit organ: Organ, wavelength: F64, distance: F64, effort: F64) {
  claim is_stirred_in_sight(organ.sea, old organ.sea, grid.cell_under(@position))

  spec before = organ.sea
  height = effort * @blend(Manner.swell.height, Manner.chop.height)
  half_depth = wavelength * 0.3 + 1.5
  blade = grid.cell_under(@position)
  grid.each_cell_near(@position, half_span, cell => {
    invariant is_stirred_in_sight(organ.sea, before, blade)

    offset = grid.center_of(cell) - @position
    ahead = offset.dot(@heading)
    aside = offset.x * @heading.y - offset.y * @heading.x
    nearness = 1.0 - (ahead / half_depth).powi(2) - (aside / half_span).powi(2)
    if nearness <= 0.0 or not is_clear(organ.sea.chart.reached, blade, cell) { return }
    share = min(distance * 4.0 / half_depth, 1.0) * nearness * nearness
    organ.stir(cell, height * (@phase + tau * ahead / wavelength).cos(), @heading, share)
  })
}

// All the water that's behind a wall, as seen from the blade, is just as it was.
spec fn is_stirred_in_sight(sea: Sea, before: Sea, blade: Cell) -> Bool {
  identical(sea.chart, before.chart) and every side: Layer<Bool> {
    every cell in 0..cell_count {
      if is_walled_from(before.chart.reached, side, blade, cell) { sea.is_same_at(before, cell) }
    }
  }
}
