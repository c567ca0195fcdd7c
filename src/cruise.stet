// Picks out the satellites whose passes are simple: the orbit is low and nearly round, and the
// camera stays well inside the horizon. The tilt then falls and rises just once in each pass, so a
// window can be solved for. Any other satellite is left to the sweep, which grades every second.
//
// Lengths here are in units of the site's distance from the Earth's center. If the site and the
// satellite are an angle `a` apart there,
// - the *drop* is 1 - cos a,
// - the *lift* is how much farther from the center the satellite is than the site, and
// - the *clearance* is lift - drop (1 + lift), its height above a round Earth's horizon.
//
// The squared tangent of the tilt is then drop (2 - drop) / (lift + drop)². Its rate has the sign
// of drop' - pull, where the *pull* is drop (2 - drop) lift' / clearance.

import math { pi }
import ./orbit { Orbit }
import ./reach { rounding }
import ./region { Region, max_radius }
import ./target { innermost_km, lean, outermost_km }
import ./vector { Vector }
import ./view { Limits }

// The bounds below are only worked out as far as these.
const max_eccentricity = 0.05
const max_reach = 0.25
const max_rounding = 1e-8

// One satellite's bounds, in radians and seconds.
pub data Cruise {
  satellite: Size,
  reach: F64,       // It can't photograph a site that's farther than this from the point below it.
  widest: F64,      // No site of a region is farther off than this while the satellite visits it.
  sway: F64,        // It's never farther than this from where a steady pace would put it.
  fastest: F64,     // The point below it never moves faster than this.
  rounding: F64,    // Rounding never moves it by more than this.
  max_drop: F64,    // This is the drop at the edge of its reach.
  near_drop: F64,   // Up to this drop, the tilt only turns once.
  least_bend: F64,  // Out to the widest angle, drop'' is at least this.
  // These three hold up to the near drop.
  max_lift: F64,
  max_climb: F64,  // This bounds lift'.
  least_clearance: F64,
  // The midpoint of two seconds with the same tilt is within this of the least tilt, in seconds.
  skew: F64,
  // A search that's shorter than a lap stays on one side of the globe. A region is out of reach if
  // its center's dot product with `midway` is less than this.
  least_dot: F64,
  midway: Vector,
}

pub inline fn Cruise.may_reach(self, region: Region) -> Bool {
  @midway.dot(region.center) >= @least_dot
}

// Returns none unless all of the satellite's passes from `start` to `end` are simple.
pub fn Cruise.of(satellite: Size, orbit: Orbit, limits: Limits, start: Int, end: Int) -> Cruise? {
  (e, spin, tilt) = (orbit.eccentricity, orbit.node.rate.abs(), limits.max_tilt.to_radians())
  if e > max_eccentricity or spin > 0.09 * orbit.anomaly.rate { return none }
  if orbit.rounding(start, end) > max_rounding { return none }

  // By the law of sines, this is the cosine of the satellite's least height above the horizon.
  ratio = orbit.apogee_km() / innermost_km
  cos_height = ratio * tilt.sin()
  if cos_height > (2.0 * lean).cos() { return none }
  reach = cos_height.asin() - tilt + rounding
  if reach > max_reach { return none }

  // The camera's line of sight has to come out of the far side of the Earth beyond a visit's sites.
  sway = 2.1 * e
  widest = 1.7 * (reach + max_radius + 2.0 * sway) + max_radius
  if widest > pi - cos_height.asin() - tilt { return none }

  // The point below the satellite moves at a speed between these, and swerves by at most this.
  fastest = orbit.fastest_turn()
  slowest = orbit.anomaly.rate * (1.0 - sway) - spin - orbit.perigee.rate.abs()
  swerve = (2.0 * spin + sway * fastest) * fastest
  least_bend = slowest * slowest * widest.cos() - swerve * widest.sin()
  if least_bend < 0.25 * fastest * fastest { return none }

  // The rest is only needed near the satellite, which is a little farther than it reaches.
  near_drop = 1.0 - (1.05 * reach + 2.0 * fastest).cos()
  clearance = orbit.perigee_km() / outermost_km * (1.0 - near_drop) - 1.0
  if clearance <= 0.0 { return none }

  // If the pull changes more slowly than drop' does, the two only meet once.
  (climb, climb_rate) = (e * ratio * fastest, e * ratio * fastest * fastest)
  pull = 2.0 * near_drop * climb / clearance
  slope = pull + 2.0 * fastest * fastest  // This bounds drop' within two seconds of a meeting.
  clearance_rate = climb + slope * ratio
  pull_rate =
    (2.0 * slope * climb + 2.0 * near_drop * climb_rate + pull * clearance_rate) / clearance
  if pull_rate > 0.25 * least_bend { return none }

  range = reach + max_radius + fastest * F64((end - start) / 2 + 1)
  (least_dot, midway) = if range < pi {
    (range.cos(), orbit.position_at((start + end) / 2).direction())
  } else {
    (-1.0, vector.zero)
  }

  Cruise {
    satellite,
    reach,
    widest,
    sway,
    fastest,
    rounding: orbit.rounding(start, end),
    max_drop: 1.0 - reach.cos(),
    near_drop,
    least_bend,
    max_lift: ratio - 1.0,
    max_climb: climb,
    least_clearance: clearance,
    skew: (fastest * fastest * fastest / least_bend + 4.0 * clearance_rate / clearance) / 12.0,
    least_dot,
    midway,
  }
}
