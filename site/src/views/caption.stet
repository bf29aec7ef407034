// A line over the water, which says how to begin, or why a stroke is doing nothing.
import ../rules/grid
import ../rules/places { Place }
import ../state/harbor
import ../state/looping
import ../state/progress

// The caption stands on this row, in open water between the wall and the floats.
table foot(place: Place) -> Int {
  :burning_glass or :octave => 53
  else                      => 28
}

pub view Caption(is_paddling: Bool, is_outside_floats: Bool) {
  live cell = grid.cell_under(harbor.paddle.position)
  live is_walled_off =
    not harbor.organ.sea.chart.reached[@cell] and not harbor.organ.sea.chart.solid[@cell]

  <p
    class="caption"
    role="status"
    style.bottom="{100 - 100 * foot(progress.place) / grid.shown_rows}%"
  >
    if not is_paddling and looping.refused_shift is some(way) {
      "Any {way.name}, and the stroke would leave the floats."
    } else if @is_walled_off {
      "This water is walled off from the sea, and lies slack."
    } else if is_paddling and is_outside_floats {
      "The paddle stays inside the floats."
    } else if looping.looper.has_refused {
      "The loop is full at eight strokes, so that one wasn't kept."
    } else if not harbor.has_pushed {
      "Drag through the water, toward the pipes"
    }
  </p>
}
