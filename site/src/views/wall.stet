// The sea wall and its pipes, as they look from the water.
import ../rules/grid
import ../rules/pipes { Pipe }
import ../state/harbor
import ../state/progress
import ../state/tracing

// The drawing is in the same units as the harbor below it.
const sky_height = 31.0
const plinth_top = 23.0

pub view Wall(children: view()) {
  <div class="wall">
    <Horizon/>
    children()
    <div class="pipes">
      for pipe in Pipe.all { <PipeTower pipe={pipe}/> }
    </div>
  </div>
}

// The hills and the town behind the wall, and the shading that makes the pipes look round.
view Horizon() {
  <svg class="horizon" viewBox="0 0 {grid.width} {sky_height}" aria-hidden="true">
    <linearGradient id="rounding">
      <stop offset="0" stop-color="#2a2038" stop-opacity="0.6"/>
      <stop offset="0.45" stop-color="#2a2038" stop-opacity="0.05"/>
      <stop offset="0.75" stop-color="#fff0c8" stop-opacity="0.35"/>
      <stop offset="1" stop-color="#2a2038" stop-opacity="0.25"/>
    </linearGradient>
    <circle class="sun" cx="116" cy="19.5" r="3"/>
    <path
      class="far-hills"
      d="M 0 23 V 17 Q 14 14 30 18 T 62 18.5 T 96 20 T 128 20.5 T 160 17 V 23 Z"
    />
    <path class="near-hills" d="M 0 23 V 20 Q 20 18 44 21 T 100 22 T 160 20.5 V 23 Z"/>
  </svg>
}

view PipeTower(pipe: Pipe) {
  live breath = harbor.organ.breath(pipe)

  live is_reachable = harbor.organ.sea.chart.can_reach(pipe)

  // A lower note has a longer pipe.
  live top = 5.5 + 1.15 * F64(Int(pipe))

  <button
    class="pipe plain"
    class.sounding={@breath > 0}
    class.unreachable={not @is_reachable}
    class.wanted={progress.setting.goal.has(pipe)}
    style.--breath="{@breath}"
    aria-label="Trace {pipe.note()}{if @is_reachable { "" } else { ", unreachable" }}"
    aria-pressed={tracing.pipe == pipe}
    on.click={tracing.choose(pipe)}
  >
    <svg viewBox="-9 0 {pipes.spacing} {sky_height}" aria-hidden="true">
      <g class="air" transform="translate(0 {@top})">
        <ellipse class="halo" cy="-0.5" rx="7" ry="5"/>
        <path d="M -1.8 -1.6 q -1.2 -1 -0.6 -2.2 M 0 -1.8 q 0.7 -1.2 0 -2.6 M 1.8 -1.6 q 1.2 -1 0.6 -2.2"/>
      </g>
      <Stonework top={@top}/>
      <WaterColumn pipe={pipe} top={@top + 4.4}/>
      <rect class="plaque" x="-4" y="24.1" width="8" height="4" rx="2"/>
      <text class="note" y="27.3">{pipe.letter}<tspan>"{pipe.octave}"</tspan></text>
      if @is_reachable {
        <Gauge pipe={pipe}/>
      } else {
        <text class="warning" y="30">"unreachable"</text>
      }
    </svg>
  </button>
}

view Stonework(top: F64) {
  height = plinth_top - top

  <rect class="body" x="-3.5" y={top} width="7" height={height}/>
  <path class="courses" d="M 0 {plinth_top} V {top}"/>
  <rect class="body" x="-4.3" y={plinth_top - 1.0} width="8.6" height="1" rx="0.3"/>
  <rect fill="url(#rounding)" x="-3.5" y={top} width="7" height={height}/>
  <ellipse class="rim" cy={top} rx="3.9" ry="0.95"/>
  <ellipse class="lip" cy={top - 0.05} rx="2.8" ry="0.5"/>
  <path class="lip" d="M -2.1 {top + 3.5} a 2.1 1.6 0 0 1 4.2 0 z"/>
}

// A window in the pipe, which shows the water inside.
view WaterColumn(pipe: Pipe, top: F64) {
  live height = plinth_top - 1.4 - top
  live filled = @height * (0.45 + 0.55 * harbor.organ.column(pipe).level).clamp(0.0, 1.0)

  <rect class="bore" x="-1.2" y={top} width="2.4" height={@height}/>
  <rect
    class="column"
    x="-1.2"
    y={(top + @height - @filled).round_to(2)}
    width="2.4"
    height={@filled.round_to(2)}
  />
}

// How fast the water is rising. The notch is the pipe's threshold.
view Gauge(pipe: Pipe) {
  notch = 4.0
  filled = (notch * harbor.organ.column(pipe).rise() / pipe.threshold).clamp(0.0, 3.0 * notch)

  <g class="gauge" transform="translate(-6 28.6)">
    <rect class="track" width={3.0 * notch} height="0.9"/>
    <rect class="rise" width={filled.round_to(2)} height="0.9"/>
    <path class="notch" d="M {notch} -0.4 v 1.7"/>
  </g>
}

// The top of the wall and its inlets, from above. This goes in the harbor's own picture.
pub view Shore() {
  half = pipes.inlet_width / 2
  depth = grid.wall_rows - pipes.inlet_top
  inlets = Pipe.all.map(pipe => "H {pipe.middle() - half} v -{depth} h {2 * half} v {depth}")

  <path
    class="shore"
    d="M -1 {grid.shown_rows + 1} H 1 V {grid.wall_rows} {inlets.join(" ")} H {grid.width - 1} V {grid.shown_rows + 1} h 2 V -1 H -1 Z"
  />
  for pipe in Pipe.all {
    <path
      class="opening"
      class.sounding={harbor.organ.breath(pipe) > 0}
      d="M {pipe.middle() - half} {pipes.inlet_top} a {half} 1.7 0 0 1 {2 * half} 0 z"
    />
  }
}
