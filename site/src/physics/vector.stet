// A position or a force. As in SVG, y points down, and a positive angle turns clockwise.
pub data Vector { x: F64 = 0.0, y: F64 = 0.0 }
pub Vector is vector

pub fn Vector.new(x: F64, y: F64) -> Vector { Vector { x, y } }

pub fn Vector.dot(self, other: Vector) -> F64 { @x * other.x + @y * other.y }
pub fn Vector.cross(self, other: Vector) -> F64 { @x * other.y - @y * other.x }
pub fn Vector.length(self) -> F64 { @dot(self).sqrt() }

// A vector of zero has no direction, and stays zero.
pub fn Vector.with_length(self, length: F64) -> Vector {
  if @length() == 0.0 { self } else { self * (length / @length()) }
}

pub fn Vector.turned(self, angle: F64) -> Vector {
  // The prover can't see into a sine, and this lets it work out where an upright body is.
  if angle == 0.0 { return self }

  (sin, cos) = (angle.sin(), angle.cos())
  Vector(@x * cos - @y * sin, @x * sin + @y * cos)
}

pub fn Vector.toward(self, other: Vector, fraction: F64) -> Vector {
  self + (other - self) * fraction
}
