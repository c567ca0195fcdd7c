// The Earth's shape and turning, and where the sun stands over it. Times are whole seconds since
// 1970, and UTC stands in for the Earth's own time, which it follows to within a second.

import math { tau }
import ./vector { Vector }

// These are WGS 84's.
pub const equator_km = 6378.137
pub const flattening = 1.0 / 298.257223563

const day = 86_400.0  // In seconds.

// Noon on 2000-01-01, which the formulas below count from.
pub const j2000 = 946_728_000

// The Earth turns once a day against the sun, and by this much more against the stars.
const extra_degrees_per_day = 0.98564736629

// In radians a second.
pub const turn_rate = (360.0 + extra_degrees_per_day).to_radians() / day

// The angle from the March equinox to the prime meridian (mean sidereal time), in radians. It isn't
// reduced to one turn, but each day's whole turn is left out, which keeps it precise.
pub fn rotation_at(second: Int) -> F64 { rotation_after(F64(second - j2000)) }

// Takes the whole seconds since `j2000`. A float holds them exactly, and suits a vector's lane.
inline fn rotation_after(seconds: F64) -> F64 {
  days = seconds / day
  since_noon = (seconds - day * days.floor()) / day
  (280.46061837 + extra_degrees_per_day * days).to_radians() + tau * since_noon
}

// The direction of the sun's center, as a unit vector. This is the Astronomical Almanac's short
// formula, which is good to about 0.01 degrees from 1950 to 2050.
pub fn sun_at(second: Int) -> Vector { sun_after(F64(second) - F64(j2000)) }

// Takes the whole seconds since `j2000`.
pub inline fn sun_after(seconds: F64) -> Vector {
  days = seconds / day
  anomaly = (357.528 + 0.9856003 * days).to_radians()
  ahead_of_mean = 1.915 * anomaly.sin() + 0.020 * (2.0 * anomaly).sin()
  longitude = (280.460 + 0.9856474 * days + ahead_of_mean).to_radians()
  obliquity = (23.439 - 0.0000004 * days).to_radians()

  (x, across) = (longitude.cos(), longitude.sin())
  y = across * obliquity.cos()
  rotation = rotation_after(seconds)
  (sin, cos) = (rotation.sin(), rotation.cos())
  Vector { x: x * cos + y * sin, y: y * cos - x * sin, z: across * obliquity.sin() }
}
