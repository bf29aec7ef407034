// The sea wall and its pipes, as they look from the water.
import ../rules/grid
import ../rules/pipes { Pipe }
import ../state/harbor
import ../state/progress
import ../state/tracing

// The drawing is in the same units as the harbor below it.
const sky_height = 31.0
const plinth_top = 23.0

pub view Wall(children: view()) {
  <div class="wall">
    children()
    <div class="pipes">
      for pipe in Pipe.all { <PipeTower pipe={pipe}/> }
    </div>
  </div>
}

view PipeTower(pipe: Pipe) {
  live breath = harbor.organ.breath(pipe)

  live is_reachable = harbor.organ.sea.chart.can_reach(pipe)

  // A lower note has a longer pipe.
  live top = 5.0 + 1.25 * F64(Int(pipe))

  <button
    class="pipe plain"
    class.sounding={@breath > 0}
    class.unreachable={not @is_reachable}
    class.wanted={progress.setting.goal.has(pipe)}
    style.--breath="{@breath}"
    aria-label="Trace {pipe.note()}{if @is_reachable { "" } else { ", unreachable" }}"
    aria-pressed={tracing.pipe == pipe}
    on.click={tracing.choose(pipe)}
  >
    <svg viewBox="-9 0 {pipes.spacing} {sky_height}" aria-hidden="true">
      <g class="air" transform="translate(0 {@top})">
        <ellipse class="halo" cy="-0.5" rx="7" ry="5"/>
        <path d="M -1.8 -1.6 q -1.2 -1 -0.6 -2.2 M 0 -1.8 q 0.7 -1.2 0 -2.6 M 1.8 -1.6 q 1.2 -1 0.6 -2.2"/>
      </g>
      <rect class="body" x="-4" y={@top} width="8" height={plinth_top - @top}/>
      <rect class="shade" x="2.4" y={@top} width="1.6" height={plinth_top - @top}/>
      <rect class="cap" x="-4.7" y={@top - 0.9} width="9.4" height="1.3" rx="0.3"/>
      <path class="lip" d="M -2.2 {@top + 3.2} a 2.2 1.9 0 0 1 4.4 0 z"/>
      <WaterColumn pipe={pipe} top={@top + 4.2}/>
      <rect class="plaque" x="-4" y="24.1" width="8" height="4" rx="2"/>
      <text class="note" y="27.3">{pipe.letter}<tspan>"{pipe.octave}"</tspan></text>
      if @is_reachable {
        <Gauge pipe={pipe}/>
      } else {
        <text class="warning" y="30">"unreachable"</text>
      }
    </svg>
  </button>
}

// A window in the pipe, which shows the water inside.
view WaterColumn(pipe: Pipe, top: F64) {
  live height = plinth_top - 0.6 - top
  live filled = @height * (0.45 + 0.55 * harbor.organ.column(pipe).level).clamp(0.0, 1.0)

  <rect class="bore" x="-2.2" y={top} width="4.4" height={@height}/>
  <rect
    class="column"
    x="-2.2"
    y={(top + @height - @filled).round_to(2)}
    width="4.4"
    height={@filled.round_to(2)}
  />
}

// How fast the water is rising. The notch is the pipe's threshold.
view Gauge(pipe: Pipe) {
  notch = 4.0
  filled = (notch * harbor.organ.column(pipe).rise() / pipe.threshold).clamp(0.0, 3.0 * notch)

  <g transform="translate(-6 28.6)">
    <rect class="track" width={3.0 * notch} height="0.9"/>
    <rect class="rise" width={filled.round_to(2)} height="0.9"/>
    <path class="notch" d="M {notch} -0.4 v 1.7"/>
  </g>
}

// The top of the wall and its inlets, from above. This goes in the harbor's own picture.
pub view Shore() {
  half = pipes.inlet_width / 2
  depth = grid.wall_rows - pipes.inlet_top
  inlets = Pipe.all.map(pipe => "H {pipe.middle() - half} v -{depth} h {2 * half} v {depth}")

  <path
    class="shore"
    d="M -1 {grid.shown_rows + 1} H 1 V {grid.wall_rows} {inlets.join(" ")} H {grid.width - 1} V {grid.shown_rows + 1} h 2 V -1 H -1 Z"
  />
  for pipe in Pipe.all {
    <path
      class="opening"
      class.sounding={harbor.organ.breath(pipe) > 0}
      d="M {pipe.middle() - half} {pipes.inlet_top} a {half} 1.7 0 0 1 {2 * half} 0 z"
    />
  }
}
