// The harbor from above, and all that a pointer can do in it.
import ../rules/grid
import ../rules/point { Point }
import ../state/harbor
import ./wall { Shore }
import ./water { Water }

// The pointer that's holding the paddle. Any others are ignored.
var holder: Int? = none

fn place_of(event: PointerEvent) -> Point {
  Point { x: event.x, y: event.y } * (F64(grid.width) / event.width)
}

fn press(event: PointerEvent) {
  if event.button != 0 or @holder is not none { return }
  @holder = event.id
  harbor.carry_paddle(place_of(event))
}

fn move(event: PointerEvent) {
  if @holder == event.id {
    harbor.drag_paddle(place_of(event))
  } else if @holder is none and not harbor.paddle.is_moving() {
    harbor.carry_paddle(place_of(event))
  }
}

fn release(event: PointerEvent) {
  if @holder == event.id { @holder = none }
}

pub view Stage() {
  <div class="stage">
    <Water/>
    <svg
      id="harbor"
      viewBox="0 0 {grid.width} {grid.shown_rows}"
      role="group"
      aria-label="The harbor"
      on.pointerdown={press(event)}
      on.pointermove={move(event)}
      on.pointerup={release(event)}
      on.pointercancel={release(event)}
    >
      <Shore/>
      <Paddle is_dipped={@holder is not none or harbor.paddle.is_moving()}/>
    </svg>
  </div>
}

view Paddle(is_dipped: Bool) {
  live place = harbor.paddle.position
  live degrees = harbor.paddle.heading.degrees()

  <g
    class="paddle"
    class.dipped={is_dipped}
    transform="translate({@place.x.to_fixed(1)} {@place.y.to_fixed(1)}) rotate({@degrees.to_fixed(0)})"
  >
    <path class="shaft" d="M 0 0 V 6 M -1.3 6 H 1.3"/>
    <path class="blade" d="M -7 -1.2 Q 0 0.4 7 -1.2 L 6.8 0.2 Q 0 2 -6.8 0.2 Z"/>
  </g>
}
