// The reefs and sandbanks that lie in the harbor.
import json { Json }
import ./grid
import ./point { Point }

// A piece covers all that's within `radius` of its spine, which is `length` from end to end, and
// whose ends bend forward by `bow`.
pub table Kind | label: Str   | length: F64 | bow: F64 | radius: F64 {
  reef         | "Reef"       | 28.0        | 0.0      | 2.2
  crescent     | "Crescent"   | 36.0        | 10.0     | 2.2
  boulder      | "Boulder"    | 0.0         | 0.0      | 5.0
  sandbank     | "Sandbank"   | 14.0        | 0.0      | 17.0
  breakwater   | "Breakwater" | 60.0        | 0.0      | 2.5
}

pub Kind is Json

pub fn Kind.is_solid(self) -> Bool { self != :sandbank }
pub fn Kind.is_movable(self) -> Bool { self != :breakwater }

// The spine of a piece that's at the origin and hasn't been turned.
pub fn Kind.spine(self) -> List<Point> {
  segments = if @bow == 0.0 { 1 } else { 8 }
  List.filled_by(segments + 1, joint => @spine_at(F64(joint) / F64(segments)))
}

// The point that's this share of the way from one end of the spine to the other.
pub fn Kind.spine_at(self, share: F64) -> Point {
  along = 2.0 * share - 1.0
  Point { x: along * @length / 2.0, y: -along * along * @bow }
}

// How far from its middle any part of a piece can be.
pub fn Kind.extent(self) -> F64 { (@length / 2.0).hypot(@bow) + @radius }

// A piece's middle stays in sight, so that it can always be picked up again.
pub type Across = Int where 2 <= it <= grid.width - 2
pub type Out = Int where grid.wall_rows + 2 <= it <= grid.shown_rows - 2
pub type Degrees = Int where 0 <= it < 360

pub data Piece { kind: Kind, x: Across, y: Out, turn: Degrees = 0 }
pub Piece is Json

pub fn Piece.position(self) -> Point { Point { x: F64(@x), y: F64(@y) } }

pub fn Piece.moved_to(self, place: Point) -> Piece {
  x = place.x.round().to_int_clamped(2, grid.width - 2)
  y = place.y.round().to_int_clamped(grid.wall_rows + 2, grid.shown_rows - 2)
  Piece { ..self, x, y }
}

pub fn Piece.turned_to(self, degrees: Int) -> Piece {
  Piece { ..self, turn: degrees.floor_mod(360) }
}

fn Piece.spine(self) -> List<Point> {
  @kind.spine().map(joint => @position() + joint.turned(F64(@turn)))
}

// Visits each cell that the piece covers, with how far inside its edge that is. The picture draws
// the same spine and radius, so what looks like stone is stone.
pub fn Piece.each_cell(self, visit: fn(grid.Cell, F64)) {
  spine = @spine()
  grid.each_cell_near(@position(), @kind.extent(), cell => {
    inside = @kind.radius - distance_to_line(grid.center_of(cell), spine)
    if inside >= 0.0 { visit(cell, inside) }
  })
}

fn distance_to_line(point: Point, joints: [Point]) -> F64 {
  var nearest = F64.infinity()
  for end in 1..joints.size {
    nearest = min(nearest, point.distance_to_segment(joints[end - 1], joints[end]))
  }

  nearest
}

// A sandbank is picked up by the buoy in its middle, which leaves the rest of it to the paddle.
pub const buoy_radius = 3.0

// The movable piece that's drawn on top at this place, or if there's none, within `slack` of it.
pub fn topmost_at(pieces: [Piece], place: Point, slack: F64) -> Size? {
  topmost_within(pieces, place, 0.0) else topmost_within(pieces, place, slack)
}

fn topmost_within(pieces: [Piece], place: Point, slack: F64) -> Size? {
  pieces.find_last_where(piece => {
    distance = if piece.kind.is_solid() {
      distance_to_line(place, piece.spine()) - piece.kind.radius
    } else {
      (place - piece.position()).length() - buoy_radius
    }

    piece.kind.is_movable() and distance <= slack
  })
}

// A piece is turned by a knob, which stands out this far from its middle.
pub const knob_distance = 11.0

pub fn Kind.has_knob(self) -> Bool { @length > 0.0 }

pub fn Piece.has_knob_at(self, place: Point, slack: F64) -> Bool {
  knob = @position() + Point.toward(F64(@turn)) * knob_distance
  @kind.has_knob() and (place - knob).length() <= 2.0 + slack
}

// The turn snaps to five degrees, so that it's easy to make a piece level.
pub fn Piece.with_knob_toward(self, place: Point) -> Piece {
  @turned_to(5 * ((place - @position()).degrees() / 5.0).round().to_int_clamped(-36, 36))
}

// A new piece, as far as it can be from the others among a few places in the middle of the harbor.
pub fn in_clear_water(kind: Kind, others: [Piece]) -> Piece {
  choices =
    [45, 60, 75, 30, 88].flat_map(y => [80, 55, 105, 30, 130].map(x => Piece { kind, x, y }))
  choices.min_by(choice => {
    others.sum(other => max(30 - (other.x - choice.x).abs() - (other.y - choice.y).abs(), 0))
  }) else panic("there are 25 choices")
}
