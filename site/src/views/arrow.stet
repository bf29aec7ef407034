import ../rules/paddle { Stroke, stroke_length }

// Shows a stroke to make. This goes in the harbor's picture.
pub view Arrow(stroke: Stroke, label: Str, ...g) {
  half = stroke_length / 2.0
  arrow = "M 0 {half} V -{half} m -1.8 2.4 l 1.8 -2.4 l 1.8 2.4"

  <g class="arrow" transform="translate({stroke.middle.x} {stroke.middle.y})" ...>
    <g transform="rotate({stroke.degrees.to_fixed(0)})">
      <path class="outline" d={arrow}/>
      <path d={arrow}/>
    </g>
    <circle r="2.3"/>
    <text y="1.05">{label}</text>
  </g>
}
