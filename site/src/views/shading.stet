// Works out the color of each pixel of the water.
import math { tau }
import ../rules/grid { Cell, Layer, width }
import ../rules/sea { Sea }

const pixels_a_cell = 3
pub const picture_width = width * pixels_a_cell
pub const picture_height = grid.shown_rows * pixels_a_cell

data Color { red: F64, green: F64, blue: F64 }

const deep = Color { red: 13.0, green: 66.0, blue: 92.0 }
const sand = Color { red: 104.0, green: 176.0, blue: 160.0 }
const slack = Color { red: 34.0, green: 44.0, blue: 48.0 }

// Fine ripples, which are only for show. The tile repeats without a seam.
const tile = 128

const ripples: List<F64> = List.filled_by(tile * tile, at => {
  (x, y) = (tau * F64(at % tile) / F64(tile), tau * F64(at / tile) / F64(tile))
  wobble = 1.6 * (2.0 * x + y).sin() + 1.1 * (5.0 * x - 2.0 * y).sin()
  (13.0 * y + 2.0 * x + wobble).sin() * 0.5
    + (19.0 * y - 7.0 * x + 1.7 * wobble).sin() * 0.3
    + (29.0 * y + 11.0 * x - 1.3 * wobble).sin() * 0.2
})

// What one cell looks like. `shine` is how far it tilts toward the low sun, behind the sea wall.
data Sample { color: Color, shine: F64 }

fn sample(sea: Sea, cell: Cell) -> Sample {
  if not sea.chart.reached[cell] {
    return Sample { color: if sea.chart.solid[cell] { deep } else { slack }, shine: -0.1 }
  }

  level = soften(sea.level[cell] * 2.6)
  tilt = soften(slope(sea, cell, width) * 12.0 + slope(sea, cell, 1) * 5.0)
  shallowness = (1.0 - sea.chart.depth[cell]) * 1.3
  light = 0.72 * level + 0.3 * tilt
  crest = max(light, 0.0)
  color = Color {
    red: mix(deep.red, sand.red, shallowness) + 16.0 * light + 95.0 * crest * crest,
    green: mix(deep.green, sand.green, shallowness) + 72.0 * light + 62.0 * crest * crest,
    blue: mix(deep.blue, sand.blue, shallowness) + 70.0 * light + 40.0 * crest * crest,
  }

  Sample { color, shine: 0.55 * tilt + 0.4 * level }
}

fn slope(sea: Sea, cell: Cell, stride: Size) -> F64 {
  (level_beside(sea, cell, cell + stride) - level_beside(sea, cell, cell - stride)) / 2.0
}

// Stone counts as level with the water beside it, or every reef would have a bright edge.
inline fn level_beside(sea: Sea, cell: Cell, beside: Int) -> F64 {
  sea.level[if sea.chart.reached[beside] { beside } else { cell }]
}

// Squeezes any number to between -1 and 1, and leaves small ones nearly as they are.
inline fn soften(value: F64) -> F64 { value / (1.0 + value * value).sqrt() }
inline fn mix(from: F64, to: F64, share: F64) -> F64 { from + (to - from) * share }

// A sample for each cell, as four numbers, which is quicker to blend than a list of records.
pub type Palette = List<F64>

pub fn palette(sea: Sea) -> Palette {
  var numbers = List.filled(4 * width * (grid.shown_rows + 2), 0.0)
  for cell in 0..width * (grid.shown_rows + 2) {
    Sample { color, shine } = sample(sea, cell)
    numbers[4 * cell] = color.red
    numbers[4 * cell + 1] = color.green
    numbers[4 * cell + 2] = color.blue
    numbers[4 * cell + 3] = shine
  }

  numbers
}

// Lights each cell in proportion to its value in the layer.
pub fn add_gold(edit palette: Palette, layer: Layer<F64>, gain: F64) {
  for cell in 0..palette.size / 4 {
    share = soften(max(layer[cell], 0.0) * gain)
    palette[4 * cell] += 290.0 * share
    palette[4 * cell + 1] += 150.0 * share
    palette[4 * cell + 2] += 10.0 * share
  }
}

// Fills in four bytes for each pixel, blending between the middles of the cells.
pub fn paint(edit pixels: [u8], palette: Palette, drift: u16) {
  var line = List.filled(4 * width, 0.0)
  for y in 0..picture_height {
    above = 4 * width * (max(y - 1, 0) / pixels_a_cell)
    down = F64(max(y - 1, 0) % pixels_a_cell) / F64(pixels_a_cell)
    for at in 0..4 * width {
      line[at] = mix(palette[above + at], palette[above + 4 * width + at], down)
    }

    paint_row(edit pixels, y, line, drift)
  }
}

fn paint_row(edit pixels: [u8], y: Int, line: [F64], drift: u16) {
  require 0 <= y < picture_height

  // Two copies of the tile slide past each other, which makes them shimmer.
  near = (y + Int(drift) / 5) % tile * tile
  far = (y * 2 / 3 + 40) % tile * tile
  for x in 0..picture_width {
    left = 4 * min(max(x - 1, 0) / pixels_a_cell, width - 2)
    across = F64(max(x - 1, 0) % pixels_a_cell) / F64(pixels_a_cell)
    ripple = ripples[near + x % tile] + ripples[far + (x * 2 / 3 + Int(drift) / 7) % tile]
    glint = max(mix(line[left + 3], line[left + 7], across) + 0.2 * ripple - 0.38, 0.0)
    light = 2.6 * ripple + 420.0 * glint * glint
    at = 4 * (y * picture_width + x)
    pixels[at] = to_byte(mix(line[left], line[left + 4], across) + light * 1.15)
    pixels[at + 1] = to_byte(mix(line[left + 1], line[left + 5], across) + light * 0.8)
    pixels[at + 2] = to_byte(mix(line[left + 2], line[left + 6], across) + light * 0.55)
    pixels[at + 3] = 255
  }
}

inline fn to_byte(value: F64) -> u8 { u8(value.to_int_clamped(0, 255)) }
