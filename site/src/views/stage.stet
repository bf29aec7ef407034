// The harbor from above, and all that a pointer can do in it.
import ../rules/grid
import ../rules/paddle
import ../rules/point { Point }
import ../state/harbor
import ../state/keys
import ../state/layout
import ../state/looping
import ../state/progress
import ./arrow { Arrow }
import ./caption { Caption }
import ./rocks { HintPieces, Pieces }
import ./strip { StrokePath }
import ./trace_panel { TraceMarks }
import ./wall { Shore }
import ./water { Water }

// The pointer that's down, and what it holds. Any others are ignored until it's lifted.
data Grip { pointer: Int, has_paddle: Bool, began_outside: Bool }

var grip: Grip? = none

live grips_paddle = @grip?.has_paddle else false

fn cells_a_pixel(event: PointerEvent) -> F64 { F64(grid.width) / event.width }

fn place_of(event: PointerEvent) -> Point {
  Point { x: event.x, y: event.y } * cells_a_pixel(event)
}

fn press(event: PointerEvent) {
  // A second press of the same pointer means that its release was lost, with no word of it.
  release(event)
  if event.button != 0 or @grip is not none { return }
  slack = cells_a_pixel(event) * if event.touch { 10.0 } else { 3.0 }
  was_selected = layout.selected
  has_piece = layout.grab(place_of(event), slack)
  began_outside = not progress.setting.floats.has(place_of(event))
  @grip = Grip { pointer: event.id, has_paddle: not has_piece, began_outside }
  if not has_piece { harbor.carry_paddle(place_of(event)) }

  // A finger's drag doesn't move the focus by itself.
  if event.touch and layout.selected != was_selected { rocks.focus_selected() }
}

fn move(event: PointerEvent) {
  match @grip {
    none => if not harbor.paddle.is_moving() { harbor.carry_paddle(place_of(event)) }
    some(grip) if grip.pointer != event.id => {}
    some(grip) if grip.has_paddle => harbor.drag_paddle(place_of(event))
    some(_) => layout.drag_to(place_of(event))
  }
}

fn release(event: PointerEvent) {
  if @grip?.pointer != event.id { return }
  @grip = none
  layout.drop()
  looping.end_drag()
}

// The browser has taken the pointer away, so a piece goes back to where it was.
fn interrupt(event: PointerEvent) {
  if @grip?.pointer != event.id { return }
  @grip = none
  layout.cancel_drag()
  looping.end_drag()
}

pub view Stage() {
  live hint = if progress.shows_hint { progress.setting.hint } else { none }

  <div class="stage">
    <Water/>
    <svg
      id="harbor"
      viewBox="0 0 {grid.width} {grid.shown_rows}"
      role="application"
      aria-label="The harbor"
      tabindex="0"
      on.keydown={keys.press_in_harbor(event)}
      on.keyup={keys.lift_in_harbor(event)}
      on.pointerdown={press(event)}
      on.pointermove={move(event)}
      on.pointerup={release(event)}
      on.pointercancel={interrupt(event)}
      on.lostpointercapture={if event.target_is_self { release(event) }}
    >
      <FloatRope/>
      if @hint is some(hint) { <HintPieces pieces={hint.pieces}/> }
      <Pieces is_pressed={@grip is not none}/>
      <Shore/>
      <TraceMarks/>
      if @hint is some(hint) { <Arrow class="hint" stroke={hint.stroke} label="?"/> }
      <StrokePath/>
      for at in 0..looping.looper.kept.strokes.size {
        if looping.looper.ghost(at) is some(ghost) { <Paddle class="ghost-paddle" shown={ghost}/> }
      }
      <Paddle
        class="paddle"
        class.dipped={@grips_paddle or harbor.paddle.is_moving()}
        shown={harbor.paddle}
      />
    </svg>
    <Caption is_paddling={@grips_paddle} is_outside_floats={@grip?.began_outside else false}/>
  </div>
}

// A rope of floats marks the water that the paddle is kept in.
view FloatRope() {
  floats = progress.setting.floats

  <rect
    class="floats"
    x={floats.left}
    y={floats.top}
    width={floats.right - floats.left}
    height={floats.bottom - floats.top}
    rx="1.5"
  />
}

view Paddle(shown: paddle.Paddle, ...g) {
  live place = shown.position
  live degrees = shown.heading.degrees()

  <g
    transform="translate({@place.x.to_fixed(1)} {@place.y.to_fixed(1)}) rotate({@degrees.to_fixed(0)})"
    ...
  >
    <path class="shaft" d="M 0 0 V 6 M -1.3 6 H 1.3"/>
    <path class="blade" d="M -7 -1.2 Q 0 0.4 7 -1.2 L 6.8 0.2 Q 0 2 -6.8 0.2 Z"/>
  </g>
}
