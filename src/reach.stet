// Bounds that rule out a site for a whole cell, from how things stand in the middle of it. They
// must never rule out a chance, and one that's loose only costs time.

import math { pi }
import ./atlas { Radius }
import ./earth
import ./orbit { Orbit }
import ./path { middle_second }
import ./target { Target, lean }
import ./vector { Vector }
import ./view { Limits }

// This is far more than rounding moves any angle, in radians.
pub const rounding = 1e-4

// How far the sun moves across the sky in half a cell, at most.
const sun_travel = earth.turn_rate * F64(middle_second) + rounding

pub type Reach {
  // Any site that the satellite can photograph in a cell is this close to the point below it.
  pub readonly radius: Radius,
  darkest_below: F64,
  darkest_at_site: F64,
}

// No site may be closer to the Earth's center than `lowest_km`.
pub fn Reach.new(orbit: Orbit, limits: Limits, lowest_km: F64) -> Reach {
  travel = orbit.fastest_turn() * F64(middle_second)
  angle = reach_of(orbit, limits.max_tilt, lowest_km) + travel
  from_sun = (90.0 - limits.min_sun).to_radians() + sun_travel
  Reach {
    radius: Radius(angle),
    darkest_below: least_dot(from_sun + lean + angle),
    darkest_at_site: least_dot(from_sun),
  }
}

// The satellite can't photograph a site that's more than this many radians from the point below it.
pub fn reach_of(orbit: Orbit, max_tilt: F64, lowest_km: F64) -> F64 {
  widest_sight(orbit.apogee_km() / lowest_km, max_tilt.to_radians()) + rounding
}

// Whether all that's in reach is too dark, when the satellite is in the direction `below`.
pub inline fn Reach.is_all_dark(self, below: Vector, sun: Vector) -> Bool {
  below.dot(sun) < @darkest_below
}

pub inline fn Reach.is_dark_at(self, target: Target, sun: Vector) -> Bool {
  target.up.dot(sun) < @darkest_at_site
}

// A bound on the dot product of two unit vectors that are at most this far apart.
fn least_dot(angle: F64) -> F64 {
  if angle < pi { angle.cos() } else { -F64.infinity() }
}

// The largest angle at the Earth's center between a satellite and a site that it can photograph,
// if it's at most `ratio` times as far from the center as the site is.
fn widest_sight(ratio: F64, max_tilt: F64) -> F64 {
  // By the law of sines, this is the cosine of the satellite's height at the site. Within `lean` of
  // the horizon, the same tilt may also reach a second site, just over the Earth's edge.
  cos_height = ratio * max_tilt.sin()
  if cos_height < lean.cos() {
    cos_height.asin() - max_tilt
  } else {
    (lean.cos() / ratio).acos() + lean
  }
}
