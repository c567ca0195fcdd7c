// A satellite's camera, and the time that it needs between two shots.

import ./earth
import ./input { OutOfRange, check_range }
import ./orbit { Orbit, turned }
import ./span { day_seconds }
import ./target { Target, outermost_km }
import ./vector { Angle, Vector }

pub type Camera {
  pub readonly orbit: Orbit,
  pub readonly max_tilt: F64,                            // In degrees.
  pub readonly turn_rate: F64 where 0.01 <= it <= 90.0,  // In degrees a second.
  pub readonly settling_seconds: Int where 1 <= it <= 3600,
  pub readonly shots_per_day: Int where it >= 0,  // This is the most that it stores in a UTC day.
}

pub fn Camera.new(
  orbit: Orbit,
  max_tilt: F64,
  turn_rate: F64,
  settling_seconds: Int,
  shots_per_day: Int,
) -> Camera fails OutOfRange {
  claim succeeds
    == (0.0 <= max_tilt <= 90.0
      and 0.01 <= turn_rate <= 90.0
      and 1 <= settling_seconds <= 3600
      and shots_per_day >= 0)

  claim if succeeds {
    identical(result, Camera { orbit, max_tilt, turn_rate, settling_seconds, shots_per_day })
  }

  check_range("max_tilt", max_tilt, 0.0, 90.0)
  check_range("turn_rate", turn_rate, 0.01, 90.0)
  check_range("settling_seconds", F64(settling_seconds), 1.0, 3600.0)
  check_range("shots_per_day", F64(shots_per_day), 0.0, F64.infinity())
  Camera { orbit, max_tilt, turn_rate, settling_seconds, shots_per_day }
}

// How far apart two shots have to be, with a turn of this many degrees between them.
fn Camera.seconds_for(self, turn: F64) -> F64 { F64(@settling_seconds) + turn / @turn_rate }

// Two shots that are this many seconds apart have time for any turn.
internal fn Camera.longest_gap(self) -> Int {
  claim 0 < result < day_seconds
  claim every a: Aim {
    every b: Aim {
      if b.second - a.second >= result { @has_time(a, b) }
    }
  }

  @seconds_for(181.0).ceil().to_int() else panic("the camera can't turn")
}

// Whether this many seconds are enough to turn by this many degrees, and to settle.
pub spec fn Camera.is_enough(self, seconds: Int, turn: F64) -> Bool {
  opaque

  Int.min_value() <= seconds <= Int.max_value()
    and F64(seconds) >= F64(@settling_seconds) + turn / @turn_rate
}

// A bound on how fast its line of sight to any site turns, in degrees a second.
internal fn Camera.fastest_swing(self) -> F64 {
  // The satellite's motion looks larger from a site than from the Earth's center. `fastest_turn`
  // already counts the Earth's turning, so adding it again leaves room for rounding.
  magnified = @orbit.perigee_km() / (@orbit.perigee_km() - outermost_km)
  ((@orbit.fastest_turn() + earth.turn_rate) * magnified).to_degrees()
}

// A shot that a camera has taken, which a plan has to work around.
pub data Taken {
  satellite: Int,  // This is a position in the list of cameras, which may no longer have it.
  site: Target,
  second: Moment,  // This is rounded down to a whole second.
}

// From a satellite to a site. Unlike every other vector here, its axes are fixed to the stars.
pub type LineOfSight { km: Vector }

pub fn LineOfSight.new(orbit: Orbit, site: Target, second: Int) -> LineOfSight {
  line = site.position.minus(orbit.position_at(second))
  (x, y) = turned(line.x, line.y, earth.rotation_at(second))
  LineOfSight { km: Vector { x, y, z: line.z } }
}

// Whether this is the line of sight at that second, to the last bit.
pub spec fn is_sight(sight: LineOfSight, orbit: Orbit, site: Target, second: Int) -> Bool {
  opaque

  LineOfSight(orbit, site, second) returns _ and identical(sight, LineOfSight(orbit, site, second))
}

// In degrees. It's never more than half a circle, give or take rounding.
type Turn = F64 where 0.0 <= it <= 180.5

pub fn LineOfSight.turn_to(self, other: LineOfSight) -> Turn {
  Angle.between(@km, other.km).degrees()
}

// When a camera takes a shot, and where it points. Every Moment has such a second.
pub data Aim { second: Int where -(1 << 40) < it < 1 << 40, sight: LineOfSight }

pub fn Aim.new(orbit: Orbit, site: Target, second: Int) -> Aim {
  Aim { second, sight: LineOfSight(orbit, site, second) }
}

internal spec fn Camera.has_time(self, earlier: Aim, later: Aim) -> Bool {
  opaque

  earlier.second < later.second
    and if earlier.sight.turn_to(later.sight) returns turn {
      @is_enough(later.second - earlier.second, turn)
    }
}

internal spec fn Camera.has_time_for_both(self, a: Aim, b: Aim) -> Bool {
  @has_time(a, b) or @has_time(b, a)
}

// Whether it has time to turn and settle between the two, whichever is the earlier.
internal fn Camera.can_take_both(self, a: Aim, b: Aim) -> Bool {
  claim result == @has_time_for_both(a, b)

  (earlier, later) = if a.second <= b.second { (a, b) } else { (b, a) }
  earlier.second < later.second
    and F64(later.second - earlier.second) >= @seconds_for(earlier.sight.turn_to(later.sight))
}

// How many more seconds than it needs there are between the two.
internal fn Camera.time_to_spare(self, a: Aim, b: Aim) -> F64 {
  F64((a.second - b.second).abs()) - @seconds_for(a.sight.turn_to(b.sight))
}
