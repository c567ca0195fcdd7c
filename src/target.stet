// A site on the ground.

import ./earth { equator_km, flattening }
import ./input { OutOfRange, check_range, turning_angle }
import ./vector { Vector }

pub const max_height_km = 10.0

// No site is closer to the Earth's center than the first of these, or farther than the second.
pub const innermost_km = equator_km * (1.0 - flattening) - 1.0
pub const outermost_km = equator_km + max_height_km

// The most that a site's up leans from the line through the Earth's center.
pub const lean = 0.2.to_radians()

// `position` is in km from the Earth's center, and `up` is a unit vector at right angles to the
// site's horizon.
pub type Target { internal readonly position: Vector, internal readonly up: Vector }

// Takes WGS 84 coordinates, as GPS gives them, in degrees north and east. The range of heights
// covers all dry land, and catches most heights that were given in meters.
pub fn Target.new(latitude: F64, longitude: F64, height_km: F64 = 0.0) -> Target fails OutOfRange {
  claim succeeds == (latitude.abs() <= 90.0 and longitude.is_finite() and -1.0 <= height_km <= 10.0)

  check_range("latitude", latitude, -90.0, 90.0)
  check_range("height_km", height_km, -1.0, max_height_km)
  east = turning_angle("longitude", longitude)
  north = latitude.to_radians()

  up = Vector { x: north.cos() * east.cos(), y: north.cos() * east.sin(), z: north.sin() }
  squash = (1.0 - flattening) * (1.0 - flattening)
  to_axis = equator_km / (1.0 - (1.0 - squash) * up.z * up.z).sqrt()
  position = Vector {
    x: (to_axis + height_km) * up.x,
    y: (to_axis + height_km) * up.y,
    z: (to_axis * squash + height_km) * up.z,
  }

  Target { position, up }
}

// The site in the direction of a unit vector, on a round Earth.
internal fn Target.toward(up: Vector) -> Target {
  Target {
    position: Vector { x: equator_km * up.x, y: equator_km * up.y, z: equator_km * up.z },
    up,
  }
}
