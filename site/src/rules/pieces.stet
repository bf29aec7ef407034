// The reefs and sandbanks that lie in the harbor.
import ./grid
import ./point { Point }

// A piece covers all that's within `radius` of its spine, which is `length` from end to end, and
// whose ends bend forward by `bow`.
pub table Kind | label: Str   | length: F64 | bow: F64 | radius: F64 {
  reef         | "Reef"       | 28.0        | 0.0      | 2.2
  crescent     | "Crescent"   | 36.0        | 10.0     | 2.2
  boulder      | "Boulder"    | 0.0         | 0.0      | 5.0
  sandbank     | "Sandbank"   | 14.0        | 0.0      | 17.0
  breakwater   | "Breakwater" | 60.0        | 0.0      | 2.5
}

pub fn Kind.is_solid(self) -> Bool { self != :sandbank }
pub fn Kind.is_movable(self) -> Bool { self != :breakwater }

// The spine of a piece that's at the origin and hasn't been turned.
pub fn Kind.spine(self) -> List<Point> {
  segments = if @bow == 0.0 { 1 } else { 8 }
  List.filled_by(segments + 1, joint => {
    along = 2.0 * F64(joint) / F64(segments) - 1.0
    Point { x: along * @length / 2.0, y: -along * along * @bow }
  })
}

// How far from its middle any part of a piece can be.
pub fn Kind.extent(self) -> F64 { (@length / 2.0).hypot(@bow) + @radius }

// A piece's middle stays in sight, so that it can always be picked up again.
pub type Across = Int where 2 <= it <= grid.width - 2
pub type Out = Int where grid.wall_rows + 2 <= it <= grid.shown_rows - 2
pub type Degrees = Int where 0 <= it < 360

pub data Piece { kind: Kind, x: Across, y: Out, turn: Degrees = 0 }

pub fn Piece.position(self) -> Point { Point { x: F64(@x), y: F64(@y) } }

pub fn Piece.moved_to(self, place: Point) -> Piece {
  x = place.x.round().to_int_clamped(2, grid.width - 2)
  y = place.y.round().to_int_clamped(grid.wall_rows + 2, grid.shown_rows - 2)
  Piece { ..self, x, y }
}

pub fn Piece.turned_to(self, degrees: Int) -> Piece {
  Piece { ..self, turn: degrees.floor_mod(360) }
}

// Visits each cell that the piece covers, with how far inside its edge that is. The picture draws
// the same spine and radius, so what looks like stone is stone.
pub fn Piece.each_cell(self, visit: fn(grid.Cell, F64)) {
  spine = @kind.spine().map(joint => @position() + joint.turned(F64(@turn)))
  grid.each_cell_near(@position(), @kind.extent(), cell => {
    inside = @kind.radius - distance_to_line(grid.center_of(cell), spine)
    if inside >= 0.0 { visit(cell, inside) }
  })
}

fn distance_to_line(point: Point, joints: [Point]) -> F64 {
  var nearest = F64.infinity()
  for end in 1..joints.size {
    nearest = min(nearest, point.distance_to_segment(joints[end - 1], joints[end]))
  }

  nearest
}
