// Points and arcs around the origin of a drawing. Angles are in degrees, clockwise from the top.
pub data Point { x: F64, y: F64 }

pub fn point(radius: F64, degrees: F64) -> Point {
  Point { x: radius * degrees.to_radians().sin(), y: -radius * degrees.to_radians().cos() }
}

pub fn Point.radius(self) -> F64 { @x.hypot(@y) }
pub fn Point.degrees(self) -> F64 { @x.atan2(-@y).to_degrees() }

// The point as it's written in an SVG path.
pub fn Point.in_path(self) -> Text { "{@x.to_fixed(1)},{@y.to_fixed(1)}" }

pub fn arc(radius: F64, from: F64, to: F64) -> Text {
  is_large = if to - from > 180.0 { 1 } else { 0 }
  (start, end) = (point(radius, from), point(radius, to))
  "M{start.in_path()} A{radius},{radius} 0 {is_large} 1 {end.in_path()}"
}

pub fn spoke(inner: F64, outer: F64, degrees: F64) -> Text {
  "M{point(inner, degrees).in_path()} L{point(outer, degrees).in_path()}"
}
