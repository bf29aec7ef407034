// What the trace of the selected pipe has found, in words and on the water.
import ../rules/grid
import ../rules/light { Light }
import ../rules/point { Point, path_through }
import ../rules/paddle { Manner }
import ../rules/pipes { Pipe }
import ../state/harbor
import ../state/tracing
import ./arrow { Arrow }

pub view TracePanel() {
  <section class="trace" class.tracing={tracing.pipe is not none}>
    <header>
      <h2>
        if tracing.pipe is some(pipe) { "Reaching {pipe.note()}" } else { "Trace a pipe" }
      </h2>
      if tracing.pipe is not none { <MannerChoice/> }
    </header>
    <p role="status">
      match tracing.pipe {
        none => "Select any pipe on the wall. A wave runs backward from its mouth, and lights the places from which a push should reach it best."
        some(pipe) => "{finding(pipe)}"
      }
    </p>
    <div class="spots">
      for at, spot in tracing.best_spots else [] key at {
        <button class.weak={spot.percent <= 100} on.click={tracing.push_from(spot)}>
          <span>"Push from {at + 1}"</span>
          " "
          <small>"{spot.percent}%"</small>
        </button>
      }
    </div>
  </section>
}

fn finding(pipe: Pipe) -> Text {
  if not harbor.organ.sea.chart.can_reach(pipe) {
    return "{pipe.note()} is unreachable. It's walled off from the sea, so move the stone that shuts it in."
  }

  found = tracing.best_spots else return "Tracing a wave backward from {pipe.note()}…"
  match found.first() {
    none => "The sea reaches {pipe.note()}, but the trace found no clear stroke inside the floats."
    some(best) if best.percent <= 100 =>
      "These strokes are too faint, though another may do better. {pipe.note()} sounds above 100%."
    some(_) => "Push through the light, along an arrow. {pipe.note()} sounds above 100%."
  }
}

view MannerChoice() {
  <div class="segmented" role="group" aria-label="The kind of wave to trace">
    for manner in Manner.all {
      <button
        class="small"
        aria-pressed={tracing.manner == manner}
        on.click={tracing.set_manner(manner)}
      >
        {manner.label}
      </button>
    }
  </div>
}

// This goes in the harbor's picture.
pub view TraceMarks() {
  if tracing.light is some(light) { <path class="chevrons" d={chevrons(light)}/> }
  for at, spot in tracing.best_spots else [] key at {
    <Arrow class="spot" stroke={spot.stroke} label="{at + 1}"/>
  }
}

// Small marks that point the way to push, and are larger where the light is brighter.
fn chevrons(light: Light) -> Text {
  var path = ""
  for row in 2..grid.shown_rows by 4 {
    for column in 2 + row % 8 / 2..grid.width by 4 {
      cell = grid.cell_at(column, row)
      if light.brightness[cell] < 0.25 { continue }
      size = 0.3 + light.brightness[cell]
      corners = [-120.0, 0.0, 120.0].map(turn => {
        grid.center_of(cell) + Point.toward(light.bearing[cell] + turn) * size
      })

      path.add(path_through(corners))
    }
  }

  path
}
