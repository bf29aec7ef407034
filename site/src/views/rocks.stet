// The reefs and sandbanks, as they look from above.
import browser
import ../rules/grid
import ../rules/pieces { Kind, Piece, buoy_radius, knob_distance }
import ../rules/point { Point, path_through }
import ../state/layout

// The focus selects a piece, so it mustn't be left on another. Window.focus might scroll the harbor
// from under the pointer.
pub fn focus_selected() {
  id = if layout.selected is some(at) { "piece-{at}" } else { "harbor" }
  if document.get_element_by_id(id) is some(element) {
    element.focus(focus_visible: false, prevent_scroll: true)
  }
}

// A browser gives the focus to the piece that's drawn under a press, which near an edge or under a
// knob isn't the one that the press took. For a tap, it does so after the finger has lifted.
fn keep_focus_off(at: Size, event: PointerEvent) {
  if event.button != 0 or layout.selected == at { return }
  event.prevent_default()
  focus_selected()
}

// `is_pressed` says that a pointer is down in the harbor, and has chosen what's selected.
pub view Pieces(is_pressed: Bool) {
  for at, piece in layout.pieces key at {
    if piece.kind.is_movable() {
      <g
        id="piece-{at}"
        class="piece movable {piece.kind.name}"
        class.selected={layout.selected == at}
        transform={placement(piece)}
        role="button"
        tabindex="0"
        aria-label={piece.kind.label}
        aria-pressed={layout.selected == at}
        on.mousedown={keep_focus_off(at, event)}
        on.focus={if is_pressed { focus_selected() } else { layout.select(at) }}
      >
        if piece.kind.is_solid() { <Stones kind={piece.kind}/> } else { <Buoy kind={piece.kind}/> }
      </g>
    } else {
      <g class="piece breakwater" transform={placement(piece)}><Masonry kind={piece.kind}/></g>
    }
  }

  if layout.selected_piece is some(piece) and piece.kind.has_knob() {
    <g class="knob" transform={placement(piece)}>
      <path d="M 0 -3 V -{knob_distance}"/>
      <circle cy={-knob_distance} r="1.9"/>
      <path
        class="glyph"
        d="M 0.9 -{knob_distance} a 0.9 0.9 0 1 1 -0.3 -0.67 m 0.2 -0.5 v 0.65 h -0.65"
      />
    </g>
  }
}

// Where a hint says that the pieces should go. They end at the wall, and stay out of its inlets.
pub view HintPieces(pieces: [Piece]) {
  <clipPath id="water">
    <rect x="1" y={grid.wall_rows} width={grid.width - 2} height={grid.shown_rows}/>
  </clipPath>
  <g class="hint-pieces" clip-path="url(#water)">
    for at, piece in pieces key at {
      <g class="hint-piece" transform={placement(piece)}>
        if piece.kind.is_solid() { <Stones kind={piece.kind}/> } else { <Sand kind={piece.kind}/> }
      </g>
    }
  </g>
}

// A hint's sand has to be drawn, since it isn't in the water.
view Sand(kind: Kind) {
  <path class="sand" d={path_through(kind.spine())} stroke-width={1.5 * kind.radius}/>
  <Buoy kind={kind}/>
}

fn placement(piece: Piece) -> Text { "translate({piece.x} {piece.y}) rotate({piece.turn})" }

view Stones(kind: Kind) {
  spine = path_through(kind.spine())

  <path class="surf" d={spine} stroke-width={2.0 * kind.radius + 1.2}/>
  <path class="bedrock" d={spine} stroke-width={2.0 * kind.radius}/>
  for at, middle in stone_places(kind) key at {
    <path class="stone tone-{at % 3}" d={stone_outline(middle, kind.radius, at)}/>
    <path
      class="stone top"
      d={stone_outline(middle - Point { x: 0.2, y: 0.4 }, kind.radius * 0.5, at + 3)}
    />
  }
}

fn stone_places(kind: Kind) -> List<Point> {
  gaps = (kind.length / 2.8).to_int_clamped(0, 30)
  List.filled_by(gaps + 1, at => kind.spine_at(F64(at) / F64(max(gaps, 1))))
}

// A rough heptagon, which is different for each seed.
fn stone_outline(middle: Point, radius: F64, seed: Int) -> Text {
  corners = List.filled_by(7, corner => {
    roughness = F64((seed * 7 + corner * corner * 3) % 5) * 0.05
    middle + Point.toward(F64(corner * 51 + seed * 37)) * radius * (1.04 - roughness)
  })

  path_through(corners) + " Z"
}

// The sand itself is painted with the water.
view Buoy(kind: Kind) {
  <rect
    class="sand-edge"
    x={-kind.extent()}
    y={-kind.radius}
    width={2.0 * kind.extent()}
    height={2.0 * kind.radius}
    rx={kind.radius}
  />
  <circle class="buoy" r={buoy_radius - 0.6}/>
  <path
    class="glyph"
    d="M -1 -0.5 l -0.5 0.5 l 0.5 0.5 M 1 -0.5 l 0.5 0.5 l -0.5 0.5 M -0.5 -1 l 0.5 -0.5 l 0.5 0.5 M -0.5 1 l 0.5 0.5 l 0.5 -0.5"
  />
}

view Masonry(kind: Kind) {
  spine = path_through(kind.spine())

  <path class="footing" d={spine} stroke-width={2.0 * kind.radius}/>
  <path class="paving" d={spine} stroke-width={2.0 * kind.radius - 0.7}/>
  <path class="joints" d={spine} stroke-width={2.0 * kind.radius - 0.7}/>
}
