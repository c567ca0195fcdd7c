// How a satellite sees a site at one second, and whether that's good enough. This defines a chance.
// The fast search estimates these angles, and asks here whenever an estimate is too close to call.

import ./earth
import ./input { OutOfRange, check_range }
import ./orbit { Orbit }
import ./target { Target }
import ./vector { Angle, Vector }

// Angles are in degrees. Neither height allows for refraction or for hills.
pub data View {
  tilt: F64,       // How far the camera turns from the Earth's center, to point at the site.
  elevation: F64,  // The satellite's height above the site's horizon.
  sun: F64,        // The height of the sun's center above the site's horizon.
  distance_km: F64,
}

pub fn view_at(orbit: Orbit, target: Target, second: Int) -> View {
  sight_of(orbit.position_at(second), earth.sun_at(second), target.position, target.up).view()
}

// A view before its arc tangents are taken.
pub data Sight { tilt: Angle, from_up: Angle, sun_from_up: Angle, distance_km: F64 }

pub inline fn sight_of(satellite: Vector, sun: Vector, site: Vector, up: Vector) -> Sight {
  line = satellite.minus(site)
  Sight {
    tilt: Angle.between(line, satellite),
    from_up: Angle.between(line, up),
    sun_from_up: Angle.between(sun, up),
    distance_km: line.length(),
  }
}

pub fn Sight.view(self) -> View {
  view_of(@tilt.degrees(), @from_up.degrees(), @sun_from_up.degrees(), @distance_km)
}

// Whether this is what `view_at` gives, to the last bit.
pub spec fn is_view(view: View, orbit: Orbit, target: Target, second: Int) -> Bool {
  opaque

  view_at(orbit, target, second) returns _ and identical(view, view_at(orbit, target, second))
}

// Takes a sight's angles in degrees.
pub inline fn view_of(tilt: F64, from_up: F64, sun_from_up: F64, distance_km: F64) -> View {
  View { tilt, elevation: 90.0 - from_up, sun: 90.0 - sun_from_up, distance_km }
}

// What a customer accepts, in degrees.
pub type Limits { pub readonly max_tilt: F64, pub readonly min_sun: F64 }

// A `min_sun` below 0 lets in twilight, and -90 lets in the night.
pub fn Limits.new(max_tilt: F64, min_sun: F64) -> Limits fails OutOfRange {
  claim succeeds == (0.0 <= max_tilt <= 90.0 and -90.0 <= min_sun <= 90.0)
  claim if succeeds { result.max_tilt == max_tilt and result.min_sun == min_sun }

  check_range("max_tilt", max_tilt, 0.0, 90.0)
  check_range("min_sun", min_sun, -90.0, 90.0)
  Limits { max_tilt, min_sun }
}

// Takes a camera's limit, which is from 0 to 90 too.
internal fn Limits.tilting_at_most(self, max_tilt: F64) -> Limits {
  Limits { ..self, max_tilt: min(@max_tilt, max_tilt) }
}

// The tilt alone isn't enough, since a site on the far side of the Earth is straight down too.
pub fn Limits.allow(self, view: View) -> Bool {
  view.elevation > 0.0 and view.tilt <= @max_tilt and view.sun >= @min_sun
}
