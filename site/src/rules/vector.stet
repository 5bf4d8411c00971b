// A place or a direction on the course, in meters, with y pointing down.
pub data Vector { x: F64 = 0.0, y: F64 = 0.0 }
pub Vector is vector

// A heading that was longer than 1 would carry a ball faster than its speed says.
pub type Direction = Vector where (it.x * it.x + it.y * it.y - 1.0).abs() <= 1e-12

pub fn at(x: F64, y: F64) -> Vector { Vector { x, y } }

// The direction at an angle that's measured clockwise from the right.
pub fn toward(radians: F64) -> Vector { at(radians.cos(), radians.sin()) }

pub fn Vector.dot(self, other: Vector) -> F64 { @x * other.x + @y * other.y }
pub fn Vector.length(self) -> F64 { @dot(self).sqrt() }
pub fn Vector.distance_to(self, other: Vector) -> F64 { (other - self).length() }
pub fn Vector.angle(self) -> F64 { @y.atan2(@x) }

// Rounding can only be bounded for numbers of a bounded size, so the claims about lengths are for
// places within a kilometer of the table.
pub spec fn Vector.is_within_sight(self) -> Bool { @x.abs() <= 1000.0 and @y.abs() <= 1000.0 }

// This is Pythagoras, written out so that a claim doesn't share a slip with `distance_to`.
pub spec fn Vector.squared_distance_to(self, other: Vector) -> F64 {
  (other.x - @x) * (other.x - @x) + (other.y - @y) * (other.y - @y)
}

pub fn Vector.part_way_to(self, other: Vector, share: F64) -> Vector {
  self + (other - self) * share
}

// The same direction at a length of 1. A vector that's all but zero has no direction, and nor has
// one that's too long to measure.
pub fn Vector.direction(self) -> Direction? {
  claim never panics

  if not (@x.abs() <= 1e9 and @y.abs() <= 1e9) { return none }
  length = @length()
  if length < 1e-9 { none } else { self / length }
}
