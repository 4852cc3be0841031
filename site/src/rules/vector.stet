// A place or a direction on the deck, in meters from its middle. x runs to the right, and y runs
// toward the front, where the couple stand.
pub data Vector { x: F64 = 0.0, y: F64 = 0.0 }
pub Vector is vector

// The direction that's this many degrees round from the front, where 90 is to the right.
pub fn bearing(degrees: F64) -> Vector {
  Vector { x: degrees.to_radians().sin(), y: degrees.to_radians().cos() }
}

// The reverse of `bearing`, from -180 to 180.
pub fn Vector.degrees(self) -> F64 { @x.atan2(@y).to_degrees() }

pub fn Vector.dot(self, other: Vector) -> F64 { @x * other.x + @y * other.y }
pub fn Vector.length(self) -> F64 { @dot(self).sqrt() }
pub fn Vector.distance_to(self, other: Vector) -> F64 { (other - self).length() }
pub fn Vector.quarter_turn(self) -> Vector { Vector { x: @y, y: -@x } }

// A vector of zero has no direction, and stays zero.
pub fn Vector.unit(self) -> Vector {
  length = @length()
  if length == 0.0 { self } else { self / length }
}

pub fn Vector.at_most(self, length: F64) -> Vector {
  if @length() <= length { self } else { @unit() * length }
}

// Arrives exactly, so that `==` can tell when a walk is over.
pub fn Vector.step_toward(self, goal: Vector, stride: F64) -> Vector {
  if @distance_to(goal) <= stride { goal } else { self + (goal - self).unit() * stride }
}

expect bearing(90.0).distance_to(Vector { x: 1.0 }) < 1e-9
expect bearing(-110.0).degrees().is_near(-110.0, 1e-9)
expect Vector {}.unit() == Vector {}
expect Vector { x: 6.0, y: 8.0 }.at_most(5.0) == Vector { x: 3.0, y: 4.0 }
expect Vector {}.step_toward(Vector { y: 3.0 }, 1.0) == Vector { y: 1.0 }
expect Vector {}.step_toward(Vector { y: 0.3 }, 1.0) == Vector { y: 0.3 }
