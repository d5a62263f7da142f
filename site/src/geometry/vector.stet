// Positions that needn't be on the grid, such as the pointer's.
import math { tau }
import ./grid { Edge, Point }

pub data Vector { x: F64 = 0.0, y: F64 = 0.0 }
pub Vector is vector

pub fn vector_to(point: Point) -> Vector { Vector { x: F64(point.x), y: F64(point.y) } }

// Angles are in turns, clockwise from twelve o'clock, which is how the beam goes.
pub fn polar(distance: F64, turns: F64) -> Vector { Vector { y: -distance }.turned(turns) }

pub fn Vector.turned(self, turns: F64) -> Vector {
  (sin, cos) = ((turns * tau).sin(), (turns * tau).cos())
  Vector { x: @x * cos - @y * sin, y: @x * sin + @y * cos }
}

pub fn Vector.turns(self) -> F64 { (@x.atan2(-@y) / tau).floor_mod(1.0) }
pub fn Vector.length(self) -> F64 { (@x * @x + @y * @y).sqrt() }
pub fn Vector.dot(self, other: Vector) -> F64 { @x * other.x + @y * other.y }
pub fn Vector.cross(self, other: Vector) -> F64 { @x * other.y - @y * other.x }

// A vector of zero has no direction, and stays zero.
pub fn Vector.with_length(self, length: F64) -> Vector {
  if @length() == 0.0 { self } else { self * (length / @length()) }
}

pub fn Vector.nearest_point(self) -> Point {
  Point { x: @x.round().to_int_clamped(), y: @y.round().to_int_clamped() }
}

pub fn Vector.distance_to_segment(self, from: Vector, to: Vector) -> F64 {
  along = to - from
  if along.length() == 0.0 { return (self - from).length() }
  share = ((self - from).dot(along) / along.dot(along)).clamp(0.0, 1.0)
  (self - (from + along * share)).length()
}

pub fn Vector.distance_to(self, edge: Edge) -> F64 {
  @distance_to_segment(vector_to(edge.from), vector_to(edge.to))
}

// How many times `heading` leads from here to the edge, which is negative if that's behind. A
// corner that's exactly in line counts for just one of the two edges that it joins.
pub fn Vector.reach(self, heading: Vector, edge: Edge) -> F64? {
  (from, to) = (vector_to(edge.from) - self, vector_to(edge.to) - self)
  if (heading.cross(from) > 0.0) == (heading.cross(to) > 0.0) { return none }
  from.cross(to) / heading.cross(to - from)
}
