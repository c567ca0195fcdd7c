// Points and directions in space. All of this package's axes turn with the Earth: x points to
// latitude 0 on the prime meridian, and z to the north pole.

pub data Vector { x: F64, y: F64, z: F64 }

pub const zero = Vector { x: 0.0, y: 0.0, z: 0.0 }

pub inline fn Vector.minus(self, other: Vector) -> Vector {
  Vector { x: @x - other.x, y: @y - other.y, z: @z - other.z }
}

pub inline fn Vector.dot(self, other: Vector) -> F64 { @x * other.x + @y * other.y + @z * other.z }

pub inline fn Vector.length(self) -> F64 { @dot(self).sqrt() }

pub inline fn Vector.direction(self) -> Vector {
  scale = 1.0 / @length()
  Vector { x: @x * scale, y: @y * scale, z: @z * scale }
}

// In radians. Unlike the arc cosine of a dot product, this stays accurate near 0 and pi.
pub inline fn Vector.angle_to(self, other: Vector) -> F64 {
  cross = Vector {
    x: @y * other.z - @z * other.y,
    y: @z * other.x - @x * other.z,
    z: @x * other.y - @y * other.x,
  }

  cross.length().atan2(@dot(other))
}
