// Where a camera points for a shot, and how far it turns to the next.

import ./earth
import ./orbit { Orbit, turned }
import ./span { utc_day }
import ./target { Target }
import ./timeline { Aimed }
import ./vector { Angle, Vector }

// From a satellite to a site. Unlike every other vector here, its axes are fixed to the stars.
pub type LineOfSight { km: Vector }

pub fn LineOfSight.new(orbit: Orbit, site: Target, second: Int) -> LineOfSight {
  line = site.position.minus(orbit.position_at(second))
  (x, y) = turned(line.x, line.y, earth.rotation_at(second))
  LineOfSight { km: Vector { x, y, z: line.z } }
}

// Whether this is the line of sight at that second, to the last bit.
pub spec fn is_sight(sight: LineOfSight, orbit: Orbit, site: Target, second: Int) -> Bool {
  opaque

  LineOfSight(orbit, site, second) returns _ and identical(sight, LineOfSight(orbit, site, second))
}

// In degrees.
pub fn LineOfSight.angle_to(self, other: LineOfSight) -> F64 {
  claim never panics
  claim terminates

  Angle.between(@km, other.km).degrees()
}

// Half a circle, and half a degree for rounding. The prover can't follow atan2, so it can't show
// that no angle is wider. Instead that's a guard on each turn that's measured.
pub const widest_turn = 180.5

type Turn = F64 where 0.0 <= it <= widest_turn

pub fn LineOfSight.turn_to(self, other: LineOfSight) -> Turn { @angle_to(other) }

// When a camera takes a shot, and where it points. Every Moment has such a second.
pub data Aim { second: Int where -(1 << 40) < it < 1 << 40, sight: LineOfSight }

pub fn Aim.new(orbit: Orbit, site: Target, second: Int) -> Aim {
  Aim { second, sight: LineOfSight(orbit, site, second) }
}

pub spec fn Aim.day(self) -> Int { utc_day(@second) }

pub Aim is Aimed {
  fn to_aim(self) -> Aim { self }
}
