// Advances eight orbits side by side, with one satellite in each SIMD lane. This is
// `Orbit.position_at` again, with polynomials for the sines and no branch inside a lane.

import math { pi, tau }
import ./orbit { Drift, Orbit, kepler_last_step, kepler_max_steps }
import ./vector { Vector }

pub const lane_count = 8

pub type Lane = Int where 0 <= it < lane_count
pub type Row = [F64; lane_count]

pub data Positions {
  x: Row = [0.0; lane_count],
  y: Row = [0.0; lane_count],
  z: Row = [0.0; lane_count],
}

pub inline fn Positions.of(self, lane: Lane) -> Vector {
  Vector { x: @x[lane], y: @y[lane], z: @z[lane] }
}

type Drifts { start: Row, rate: Row }

// An Orbit's fields, with a row for each.
pub type Formation {
  epoch: Row,
  major_km: Row,
  minor_km: Row,
  eccentricity: Row,
  sin_inclination: Row,
  cos_inclination: Row,
  anomaly: Drifts,
  perigee: Drifts,
  node: Drifts,
}

pub fn Formation.new(orbits: [Orbit]) -> Formation {
  require 1 <= orbits.size <= lane_count

  Formation {
    epoch: row_of(orbits, orbit => F64(orbit.epoch)),
    major_km: row_of(orbits, orbit => orbit.major_km),
    minor_km: row_of(orbits, orbit => orbit.minor_km),
    eccentricity: row_of(orbits, orbit => orbit.eccentricity),
    sin_inclination: row_of(orbits, orbit => orbit.sin_inclination),
    cos_inclination: row_of(orbits, orbit => orbit.cos_inclination),
    anomaly: drifts_of(orbits, orbit => orbit.anomaly),
    perigee: drifts_of(orbits, orbit => orbit.perigee),
    node: drifts_of(orbits, orbit => orbit.node),
  }
}

// Spare lanes repeat the first orbit, so they never add a step to Newton's method.
fn row_of(orbits: [Orbit], field: fn(Orbit) -> F64) -> Row {
  require 1 <= orbits.size <= lane_count

  var row = [field(orbits[0]); lane_count]
  for lane, orbit in orbits { row[lane] = field(orbit) }
  row
}

fn drifts_of(orbits: [Orbit], field: fn(Orbit) -> Drift) -> Drifts {
  require 1 <= orbits.size <= lane_count

  Drifts {
    start: row_of(orbits, orbit => field(orbit).start),
    rate: row_of(orbits, orbit => field(orbit).rate),
  }
}

inline fn Drifts.after(self, seconds: Row) -> Row {
  var angles = [0.0; lane_count]
  for k in 0..lane_count { angles[k] = @start[k] + @rate[k] * seconds[k] }
  angles
}

pub simd fn Formation.positions_at(self, second: Int) -> Positions {
  now = F64(second)
  var elapsed = [0.0; lane_count]
  for k in 0..lane_count { elapsed[k] = now - @epoch[k] }

  perigee = sines_of(@perigee.after(elapsed))
  node = sines_of(@node.after(elapsed))
  eccentric = solve_kepler(@anomaly.after(elapsed), @eccentricity)

  var positions = Positions {}
  for k in 0..lane_count {
    along = @major_km[k] * (eccentric.cos[k] - @eccentricity[k])
    across = @minor_km[k] * eccentric.sin[k]
    to_node = along * perigee.cos[k] - across * perigee.sin[k]
    from_node = along * perigee.sin[k] + across * perigee.cos[k]
    flat = from_node * @cos_inclination[k]
    positions.x[k] = to_node * node.cos[k] - flat * node.sin[k]
    positions.y[k] = to_node * node.sin[k] + flat * node.cos[k]
    positions.z[k] = from_node * @sin_inclination[k]
  }

  positions
}

type Sines { sin: Row, cos: Row }

// Returns the sines of the eccentric anomalies. All lanes step until the slowest is done, which
// takes two steps on the nearly round orbits that cameras fly.
inline fn solve_kepler(mean_anomaly: Row, e: Row) -> Sines {
  var mean = [0.0; lane_count], eccentric = [0.0; lane_count]
  for k in 0..lane_count {
    turns = (mean_anomaly[k] * (1.0 / tau)).round_half_even()
    mean[k] = turns.mul_add(-tau, mean_anomaly[k])
    size = mean[k].abs()
    eccentric[k] = lesser(lesser(size + e[k], size / (1.0 - e[k])), pi).copysign(mean[k])
  }

  for _ in 0..kepler_max_steps {
    var sines = sines_of(eccentric), unsettled: u64 = 0
    for k in 0..lane_count {
      (sin, cos) = (sines.sin[k], sines.cos[k])
      step = (eccentric[k] - e[k] * sin - mean[k]) / (1.0 - e[k] * cos)
      eccentric[k] -= step
      unsettled |= if step.abs() < kepler_last_step { 0 } else { 1 }

      // These are only kept after a step so small that a straight line follows them.
      sines.sin[k] = sin - step * cos
      sines.cos[k] = cos + step * sin
    }

    if unsettled == 0 { return sines }
  }

  panic("Kepler's equation didn't converge")
}

// Each of these is one vector instruction, since neither has to allow for NaN.
pub inline fn lesser(a: F64, b: F64) -> F64 {
  if a < b { a } else { b }
}

pub inline fn greater(a: F64, b: F64) -> F64 {
  if a > b { a } else { b }
}

// Within a quarter turn of zero, Taylor's series with this many terms is good to 4e-15.
const term_count = 10
const sin_terms = taylor_terms(1)
const cos_terms = taylor_terms(0)

// The factors of x^first, x^(first + 2) and so on.
fn taylor_terms(first: Int) -> [F64; term_count] {
  var terms = [1.0; term_count]
  for i in 1..term_count {
    power = F64(first + 2 * i)
    terms[i] = -terms[i - 1] / (power * (power - 1.0))
  }

  terms
}

inline fn sines_of(angles: Row) -> Sines {
  var sines = Sines { sin: [0.0; lane_count], cos: [0.0; lane_count] }
  for k in 0..lane_count {
    half_turns = (angles[k] * (1.0 / pi)).round_half_even()
    x = half_turns.mul_add(-pi, angles[k])
    is_odd = (half_turns * 0.5).round_half_even() != half_turns * 0.5
    sign = if is_odd { -1.0 } else { 1.0 }
    sines.sin[k] = sign * x * polynomial(sin_terms, x * x)
    sines.cos[k] = sign * polynomial(cos_terms, x * x)
  }

  sines
}

// Terms are added in pairs (Estrin's scheme), so that few steps wait for the one before.
inline fn polynomial(terms: [F64; term_count], x: F64) -> F64 {
  x2 = x * x
  x4 = x2 * x2
  low = x.mul_add(terms[3], terms[2]).mul_add(x2, x.mul_add(terms[1], terms[0]))
  middle = x.mul_add(terms[7], terms[6]).mul_add(x2, x.mul_add(terms[5], terms[4]))
  x.mul_add(terms[9], terms[8]).mul_add(x4, middle).mul_add(x4, low)
}
