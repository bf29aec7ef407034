import json { Json }

// A place or a direction, in cells, with y pointing away from the sea wall.
pub data Point { x: F64 = 0.0, y: F64 = 0.0 }
pub Point is vector
pub Point is Json

// The direction at this many degrees clockwise from straight at the sea wall.
pub fn Point.toward(degrees: F64) -> Point {
  Point { x: degrees.to_radians().sin(), y: -degrees.to_radians().cos() }
}

pub fn Point.degrees(self) -> F64 { @x.atan2(-@y).to_degrees() }
pub fn Point.dot(self, other: Point) -> F64 { @x * other.x + @y * other.y }
pub fn Point.length(self) -> F64 { @dot(self).sqrt() }

// Turns clockwise about the origin.
pub fn Point.turned(self, degrees: F64) -> Point {
  (sine, cosine) = (degrees.to_radians().sin(), degrees.to_radians().cos())
  Point { x: @x * cosine - @y * sine, y: @x * sine + @y * cosine }
}

pub fn Point.distance_to_segment(self, start: Point, end: Point) -> F64 {
  span = end - start
  share = ((self - start).dot(span) / max(span.dot(span), 1e-9)).clamp(0.0, 1.0)
  (self - start - span * share).length()
}

// A line through the points, as SVG writes one.
pub fn path_through(points: [Point]) -> Text {
  "M " + points.map(point => "{point.x.to_fixed(2)} {point.y.to_fixed(2)}").join(" L ")
}
