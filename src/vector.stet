// Points and directions in space. The axes turn with the Earth: x points to latitude 0 on the prime
// meridian, and z to the north pole. The exception is a `LineOfSight`, whose axes are fixed to the
// stars.

pub data Vector { x: F64, y: F64, z: F64 }

pub const zero = Vector { x: 0.0, y: 0.0, z: 0.0 }

pub inline fn Vector.minus(self, other: Vector) -> Vector {
  Vector { x: @x - other.x, y: @y - other.y, z: @z - other.z }
}

pub inline fn Vector.dot(self, other: Vector) -> F64 { @x * other.x + @y * other.y + @z * other.z }

pub inline fn Vector.length(self) -> F64 { @dot(self).sqrt() }

pub inline fn Vector.direction(self) -> Vector {
  scale = 1.0 / @length()
  Vector { x: @x * scale, y: @y * scale, z: @z * scale }
}

// An angle as its sine and its cosine, both times the same length. Unlike the arc cosine of a dot
// product, this stays accurate near 0 and pi.
pub data Angle { sin: F64, cos: F64 }

pub inline fn Angle.radians(self) -> F64 { @sin.atan2(@cos) }

pub inline fn Angle.degrees(self) -> F64 { @radians().to_degrees() }

pub inline fn Angle.between(a: Vector, b: Vector) -> Angle {
  cross = Vector { x: a.y * b.z - a.z * b.y, y: a.z * b.x - a.x * b.z, z: a.x * b.y - a.y * b.x }
  Angle { sin: cross.length(), cos: a.dot(b) }
}

// In radians.
pub fn Vector.angle_to(self, other: Vector) -> F64 { Angle.between(self, other).radians() }
