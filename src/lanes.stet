// Advances eight orbits side by side, with one satellite in each SIMD lane. This is
// `Orbit.position_at` again, with no branch inside a lane. The search uses short polynomials for
// the sines, and the views that it returns use the exact ones.

import math { pi, tau }
import ./earth
import ./orbit { Drift, Orbit, is_position, kepler_last_step, kepler_max_steps }
import ./vector { Vector }

pub const lane_count = 8

pub type Lane = Int where 0 <= it < lane_count
pub type Row = [F64; lane_count]

pub data Positions {
  x: Row = [0.0; lane_count],
  y: Row = [0.0; lane_count],
  z: Row = [0.0; lane_count],
}

pub inline fn Positions.of(self, lane: Lane) -> Vector {
  Vector { x: @x[lane], y: @y[lane], z: @z[lane] }
}

pub inline fn Positions.set(edit self, lane: Lane, position: Vector) {
  (@x[lane], @y[lane], @z[lane]) = (position.x, position.y, position.z)
}

type Drifts { start: Row, rate: Row }

// An Orbit's fields, with a row for each.
pub type Formation {
  epoch: Row,
  major_km: Row,
  minor_km: Row,
  eccentricity: Row,
  sin_inclination: Row,
  cos_inclination: Row,
  anomaly: Drifts,
  perigee: Drifts,
  node: Drifts,
}

// Whether a lane has this orbit's fields.
pub spec fn Formation.holds(self, k: Lane, orbit: Orbit) -> Bool {
  identical(@epoch[k], F64(orbit.epoch))
    and identical(@major_km[k], orbit.major_km)
    and identical(@minor_km[k], orbit.minor_km)
    and identical(@eccentricity[k], orbit.eccentricity)
    and identical(@sin_inclination[k], orbit.sin_inclination)
    and identical(@cos_inclination[k], orbit.cos_inclination)
    and identical(@anomaly.of(k), orbit.anomaly)
    and identical(@perigee.of(k), orbit.perigee)
    and identical(@node.of(k), orbit.node)
}

spec fn Drifts.of(self, k: Lane) -> Drift { Drift { start: @start[k], rate: @rate[k] } }

// Spare lanes repeat the last orbit, so they never add a step to Newton's method.
pub fn Formation.new(orbits: [Orbit]) -> Formation {
  require 1 <= orbits.size <= lane_count

  Formation.of(orbits, lane => min(lane, orbits.size - 1))
}

// `satellite_in` gives the position in `orbits` of each lane's satellite.
pub inline fn Formation.of(orbits: [Orbit], satellite_in: fn(Lane) -> Int) -> Formation {
  var satellites = [0; lane_count]
  for k in 0..lane_count { satellites[k] = satellite_in(k) }
  Formation.of_each(orbits, satellites)
}

inline fn Formation.of_each(orbits: [Orbit], satellites: [Int; lane_count]) -> Formation {
  claim every k in 0..lane_count {
    0 <= satellites[k] < orbits.size and result.holds(k, orbits[satellites[k]])
  }

  Formation {
    epoch: row_of(k => F64(orbits[satellites[k]].epoch)),
    major_km: row_of(k => orbits[satellites[k]].major_km),
    minor_km: row_of(k => orbits[satellites[k]].minor_km),
    eccentricity: row_of(k => orbits[satellites[k]].eccentricity),
    sin_inclination: row_of(k => orbits[satellites[k]].sin_inclination),
    cos_inclination: row_of(k => orbits[satellites[k]].cos_inclination),
    anomaly: drifts_of(k => orbits[satellites[k]].anomaly),
    perigee: drifts_of(k => orbits[satellites[k]].perigee),
    node: drifts_of(k => orbits[satellites[k]].node),
  }
}

pub inline fn row_of(value_in: fn(Lane) -> F64) -> Row {
  var row = [0.0; lane_count]
  for k in 0..lane_count { row[k] = value_in(k) }
  row
}

inline fn drifts_of(drift_in: fn(Lane) -> Drift) -> Drifts {
  Drifts { start: row_of(k => drift_in(k).start), rate: row_of(k => drift_in(k).rate) }
}

inline fn Drifts.after(self, seconds: Row) -> Row { row_of(k => @start[k] + @rate[k] * seconds[k]) }

pub simd fn Formation.positions_at(self, second: Int) -> Positions {
  @positions_after([F64(second); lane_count], [0.0; lane_count])
}

// Each lane's time is a whole second and an offset from it, which keeps its fraction precise.
pub inline fn Formation.positions_after(self, seconds: Row, offsets: Row) -> Positions {
  elapsed = row_of(k => seconds[k] - @epoch[k] + offsets[k])
  perigee = sines_of(@perigee.after(elapsed))
  node = sines_of(@node.after(elapsed))
  @placed(solve_kepler(@anomaly.after(elapsed), @eccentricity), perigee, node)
}

// This rounds every step as `Orbit.position_at` does, so it has the same bits. Each lane has its
// own whole second.
pub inline fn Formation.exact_positions(self, seconds: Row) -> Positions {
  claim every k in 0..lane_count {
    every orbit: Orbit, second: Int {
      if @holds(k, orbit) and identical(seconds[k], F64(second)) {
        is_position(result.of(k), orbit, second)
      }
    }
  }

  elapsed = row_of(k => seconds[k] - @epoch[k])
  perigee = exact_sines_of(@perigee.after(elapsed))
  node = exact_sines_of(@node.after(elapsed))
  @placed(exact_sines_of(exact_roots(@anomaly.after(elapsed), @eccentricity)), perigee, node)
}

inline fn Formation.placed(self, eccentric: Sines, perigee: Sines, node: Sines) -> Positions {
  claim every k in 0..lane_count {
    identical(result.of(k), @placed_in(k, eccentric, perigee, node))
  }

  var positions = Positions {}
  for k in 0..lane_count { positions.set(k, @placed_in(k, eccentric, perigee, node)) }
  positions
}

inline fn Formation.placed_in(
  self,
  k: Lane,
  eccentric: Sines,
  perigee: Sines,
  node: Sines,
) -> Vector {
  along = @major_km[k] * (eccentric.cos[k] - @eccentricity[k])
  across = @minor_km[k] * eccentric.sin[k]
  to_node = along * perigee.cos[k] - across * perigee.sin[k]
  from_node = along * perigee.sin[k] + across * perigee.cos[k]
  flat = from_node * @cos_inclination[k]
  Vector {
    x: to_node * node.cos[k] - flat * node.sin[k],
    y: to_node * node.sin[k] + flat * node.cos[k],
    z: from_node * @sin_inclination[k],
  }
}

pub data Sines { sin: Row, cos: Row }

// Returns the sines of the eccentric anomalies. All lanes step until the slowest is done, which
// takes two steps on the nearly round orbits that cameras fly.
inline fn solve_kepler(mean_anomaly: Row, e: Row) -> Sines {
  var mean = [0.0; lane_count], eccentric = [0.0; lane_count]
  for k in 0..lane_count {
    turns = (mean_anomaly[k] * (1.0 / tau)).round_half_even()
    mean[k] = turns.mul_add(-tau, mean_anomaly[k])
    size = mean[k].abs()
    eccentric[k] = lesser(lesser(size + e[k], size / (1.0 - e[k])), pi).copysign(mean[k])
  }

  for _ in 0..kepler_max_steps {
    var sines = sines_of(eccentric), unsettled: u64 = 0
    for k in 0..lane_count {
      (sin, cos) = (sines.sin[k], sines.cos[k])
      step = (eccentric[k] - e[k] * sin - mean[k]) / (1.0 - e[k] * cos)
      eccentric[k] -= step
      unsettled |= if step.abs() < kepler_last_step { 0 } else { 1 }

      // These are only kept after a step so small that a straight line follows them.
      sines.sin[k] = sin - step * cos
      sines.cos[k] = cos + step * sin
    }

    if unsettled == 0 { return sines }
  }

  panic("Kepler's equation didn't converge")
}

// Returns the eccentric anomalies. A lane stops where `Orbit.position_at` would.
inline fn exact_roots(mean_anomaly: Row, e: Row) -> Row {
  claim every k in 0..lane_count {
    identical(some(result[k]), orbit.kepler_root(mean_anomaly[k], e[k]))
  }

  reduced = row_of(k => orbit.within_half_a_turn(mean_anomaly[k]))
  var eccentric = row_of(k => orbit.kepler_start(reduced[k].abs(), e[k]))
  var last_step = [1.0; lane_count]
  for done in 0..kepler_max_steps {
    invariant every k in 0..lane_count {
      identical(
        orbit.kepler_root(mean_anomaly[k], e[k]),
        root_ahead(eccentric[k], last_step[k], reduced[k], e[k], done),
      )
    }

    spec (guess, step) = (eccentric, last_step)
    is_settled = step_lanes(edit eccentric, edit last_step, reduced, e)
    prove every k in 0..lane_count {
      identical(
        root_ahead(eccentric[k], last_step[k], reduced[k], e[k], done + 1),
        root_ahead(guess[k], step[k], reduced[k], e[k], done),
      )
    } by {
      a_step_keeps_the_root(guess[k], step[k], reduced[k], e[k], done)
    }

    if is_settled { return row_of(k => eccentric[k].copysign(reduced[k])) }
  }

  panic("Kepler's equation didn't converge")
}

// The root that a lane has settled on, or will.
spec fn root_ahead(guess: F64, last_step: F64, reduced: F64, e: F64, done: Int) -> F64? {
  if last_step.abs() < kepler_last_step { return guess.copysign(reduced) }
  orbit.root_from(guess, reduced, e, done)
}

// A lane that has settled stays where it is.
spec fn next_step(guess: F64, last_step: F64, reduced: F64, e: F64) -> F64 {
  if last_step.abs() < kepler_last_step { 0.0 } else { orbit.kepler_step(guess, reduced.abs(), e) }
}

proof fn a_step_keeps_the_root(guess: F64, last_step: F64, reduced: F64, e: F64, done: Int) {
  require done < kepler_max_steps

  spec step = next_step(guess, last_step, reduced, e)

  claim identical(
    root_ahead(guess - step, step, reduced, e, done + 1),
    root_ahead(guess, last_step, reduced, e, done),
  )
}

// Takes one of Newton's steps in each lane that hasn't settled, and returns whether all now have.
inline fn step_lanes(edit eccentric: Row, edit last_step: Row, reduced: Row, e: Row) -> Bool {
  claim every k in 0..lane_count {
    step = next_step((old eccentric)[k], (old last_step)[k], reduced[k], e[k])
    identical(last_step[k], step) and identical(eccentric[k], (old eccentric)[k] - step)
  }

  claim if result {
    every k in 0..lane_count { last_step[k].abs() < kepler_last_step }
  }

  var unsettled: u64 = 0
  for k in 0..lane_count {
    step = orbit.kepler_step(eccentric[k], reduced[k].abs(), e[k])
    last_step[k] = if last_step[k].abs() < kepler_last_step { 0.0 } else { step }
    eccentric[k] -= last_step[k]
    unsettled |= if last_step[k].abs() < kepler_last_step { 0 } else { 1 }
  }

  unsettled == 0
}

inline fn exact_sines_of(angles: Row) -> Sines {
  claim every k in 0..lane_count {
    identical(result.sin[k], angles[k].sin()) and identical(result.cos[k], angles[k].cos())
  }

  var sines = Sines { sin: [0.0; lane_count], cos: [0.0; lane_count] }
  for k in 0..lane_count {
    (sines.sin[k], sines.cos[k]) = (angles[k].sin(), angles[k].cos())
  }

  sines
}

// The sun's direction at each lane's whole second.
pub inline fn suns_at(seconds: Row) -> Positions {
  claim every k in 0..lane_count {
    every second: Int {
      if identical(seconds[k], F64(second)) { identical(result.of(k), earth.sun_at(second)) }
    }
  }

  var suns = Positions {}
  for k in 0..lane_count { suns.set(k, earth.sun_after(seconds[k] - F64(earth.j2000))) }
  suns
}

// Each of these is one vector instruction, since neither has to allow for NaN.
pub inline fn lesser(a: F64, b: F64) -> F64 {
  if a < b { a } else { b }
}

pub inline fn greater(a: F64, b: F64) -> F64 {
  if a > b { a } else { b }
}

// Within a quarter turn of zero, Taylor's series with this many terms is good to 4e-15.
const term_count = 10
const sin_terms = taylor_terms(1)
const cos_terms = taylor_terms(0)

// The factors of x^first, x^(first + 2) and so on.
fn taylor_terms(first: Int) -> [F64; term_count] {
  var terms = [1.0; term_count]
  for i in 1..term_count {
    power = F64(first + 2 * i)
    terms[i] = -terms[i - 1] / (power * (power - 1.0))
  }

  terms
}

pub inline fn sines_of(angles: Row) -> Sines {
  var sines = Sines { sin: [0.0; lane_count], cos: [0.0; lane_count] }
  for k in 0..lane_count {
    half_turns = (angles[k] * (1.0 / pi)).round_half_even()
    x = half_turns.mul_add(-pi, angles[k])
    is_odd = (half_turns * 0.5).round_half_even() != half_turns * 0.5
    sign = if is_odd { -1.0 } else { 1.0 }
    sines.sin[k] = sign * x * polynomial(sin_terms, x * x)
    sines.cos[k] = sign * polynomial(cos_terms, x * x)
  }

  sines
}

// Terms are added in pairs (Estrin's scheme), so that few steps wait for the one before.
inline fn polynomial(terms: [F64; term_count], x: F64) -> F64 {
  x2 = x * x
  x4 = x2 * x2
  low = x.mul_add(terms[3], terms[2]).mul_add(x2, x.mul_add(terms[1], terms[0]))
  middle = x.mul_add(terms[7], terms[6]).mul_add(x2, x.mul_add(terms[5], terms[4]))
  x.mul_add(terms[9], terms[8]).mul_add(x4, middle).mul_add(x4, low)
}
