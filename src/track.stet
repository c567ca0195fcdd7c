// Follows a satellite through a visit with polynomials, whose variable is the seconds from the
// visit's middle. Kepler's equation is solved at six times in each visit, with one satellite in
// each lane. cruise.stet explains the drop, the lift and the pull.
//
// The polynomials are in F32, so that a vector holds twice as many sites. They're measured from the
// region's center, which keeps their terms small, and their rounding with them.

import math { pi }
import ./cruise { Cruise }
import ./earth { equator_km }
import ./lanes { Formation, Row, lane_count, row_of }
import ./orbit { Orbit }
import ./region { Region }
import ./scout { Visit }

pub const term_count = 6

// The factors of 1, x, x² and so on.
pub type Polynomial = [F32; term_count]

pub data Track {
  // The satellite's direction from the Earth's center, less that of the region's center.
  x: Polynomial,
  y: Polynomial,
  z: Polynomial,
  drop: Polynomial,     // This is for a site at the region's center.
  rise_km: Polynomial,  // This is its distance from the Earth's center, less the equator's.
  // These bound the errors of a site's drop and lift, and of drop' - pull.
  drop_doubt: F32,
  lift_doubt: F32,
  turn_doubt: F32,
}

type Rows = [[F32; lane_count]; term_count]

// A Track for each lane.
pub type Tracks {
  x: Rows,
  y: Rows,
  z: Rows,
  drop: Rows,
  rise_km: Rows,
  drop_doubt: [F32; lane_count],
  lift_doubt: [F32; lane_count],
  turn_doubt: [F32; lane_count],
}

pub inline fn Tracks.of(self, k: Int) -> Track {
  Track {
    x: column(@x, k),
    y: column(@y, k),
    z: column(@z, k),
    drop: column(@drop, k),
    rise_km: column(@rise_km, k),
    drop_doubt: @drop_doubt[k],
    lift_doubt: @lift_doubt[k],
    turn_doubt: @turn_doubt[k],
  }
}

inline fn column(rows: Rows, k: Int) -> Polynomial {
  var terms = [F32(0); term_count]
  for power in 0..term_count { terms[power] = rows[power][k] }
  terms
}

// These are Chebyshev's nodes, from -1 to 1, which make the worst error as small as it can be.
const nodes = chebyshev_nodes()

fn chebyshev_nodes() -> [F64; term_count] {
  var found = [0.0; term_count]
  for i in 0..term_count { found[i] = -(pi * (F64(i) + 0.5) / F64(term_count)).cos() }
  found
}

// For each node, the terms of the polynomial that's 1 there and 0 at the others.
const weights = lagrange_terms()

fn lagrange_terms() -> [[F64; term_count]; term_count] {
  var found = [[0.0; term_count]; term_count]
  for node in 0..term_count {
    edit terms = found[node]
    terms[0] = 1.0
    for other in 0..term_count {
      if other == node { continue }
      for power in reverse 0..term_count {
        lower = if power == 0 { 0.0 } else { terms[power - 1] }
        terms[power] = (lower - nodes[other] * terms[power]) / (nodes[node] - nodes[other])
      }
    }
  }

  found
}

// An F32 is rounded by at most this part of itself.
pub const f32_rounding = F64(F32.epsilon()) / 2.0

pub simd fn tracks_of(
  visits: [Visit],
  region: Region,
  cruises: [Cruise],
  orbits: [Orbit],
) -> Tracks {
  require 1 <= visits.size <= lane_count

  var cruise_in = [0; lane_count]
  for k in 0..lane_count { cruise_in[k] = visits[min(k, visits.size - 1)].cruise }
  formation = Formation.of(orbits, k => cruises[cruise_in[k]].satellite)
  middle = row_of(k => F64(visits[min(k, visits.size - 1)].middle))
  half = row_of(k => F64(visits[min(k, visits.size - 1)].half))

  center = region.center
  var x = [[0.0; lane_count]; term_count], y = [[0.0; lane_count]; term_count]
  var z = [[0.0; lane_count]; term_count], drop = [[0.0; lane_count]; term_count]
  var rise_km = [[0.0; lane_count]; term_count]
  for node in 0..term_count {
    positions = formation.positions_after(middle, row_of(k => half[k] * nodes[node]))
    for k in 0..lane_count {
      below = positions.of(k).direction().minus(center)
      (x[node][k], y[node][k], z[node][k]) = (below.x, below.y, below.z)
      drop[node][k] = -below.dot(center)
      rise_km[node][k] = positions.of(k).length() - equator_km
    }
  }

  per_half = row_of(k => 1.0 / half[k])
  zeros = [F32(0); lane_count]
  var tracks = Tracks {
    x: fitted(x, per_half),
    y: fitted(y, per_half),
    z: fitted(z, per_half),
    drop: fitted(drop, per_half),
    rise_km: fitted(rise_km, per_half),
    drop_doubt: zeros,
    lift_doubt: zeros,
    turn_doubt: zeros,
  }

  for k in 0..lane_count {
    miss = (2.0 * F64(tracks.drop[0][k]).abs()).sqrt()
    (drop_doubt, lift_doubt, turn_doubt) =
      doubts(cruises[cruise_in[k]], half[k], region.radius + miss)
    tracks.drop_doubt[k] = F32(drop_doubt)
    tracks.lift_doubt[k] = F32(lift_doubt)
    tracks.turn_doubt[k] = F32(turn_doubt)
  }

  tracks
}

// Takes the values at the nodes.
inline fn fitted(values: [Row; term_count], per_half: Row) -> Rows {
  var terms = [[F32(0); lane_count]; term_count], scale = [1.0; lane_count]
  for power in 0..term_count {
    var sum = [0.0; lane_count]
    for node in 0..term_count {
      for k in 0..lane_count {
        sum[k] = weights[node][power].mul_add(values[node][k], sum[k])
      }
    }

    for k in 0..lane_count {
      terms[power][k] = F32(sum[k] * scale[k])
      scale[k] *= per_half[k]
    }
  }

  terms
}

// No site may be farther than `distance` from the point that's below the satellite in mid-visit.
inline fn doubts(cruise: Cruise, half: F64, distance: F64) -> (F64, F64, F64) {
  // A polynomial through these nodes misses a circle by 2 (travel / 2)⁶ / 6!. An ellipse's
  // overtones add to that, and they're all that moves the lift. The error's rate is up to 6² / half
  // times it.
  travel = cruise.fastest * half
  cube = travel * travel * travel
  off_circle = cube * cube * (1.0 / 23_040.0)
  drop_error = off_circle * (1.5 + 100.0 * cruise.sway) + 4.0 * cruise.rounding
  lift_error = (off_circle * 2.0 * cruise.sway + 4.0 * cruise.rounding) * (1.0 + cruise.max_lift)
  per_second = 36.0 / half
  jitter = 4.0 * cruise.rounding  // Rounding can also differ from one second to the next.

  // The terms of a drop add up to spread² / 2 at most, and none that matters is rounded over 8
  // times.
  spread = distance + travel
  drop_doubt = drop_error + 4.0 * f32_rounding * spread * spread
  slope_doubt = drop_error * per_second + jitter + 8.0 * f32_rounding * spread * cruise.fastest
  climb_doubt = lift_error * per_second + jitter + 20.0 * f32_rounding * cruise.max_climb
  pull_doubt =
    2.0 * (cruise.near_drop * climb_doubt + drop_doubt * cruise.max_climb) / cruise.least_clearance
  (
    drop_doubt,
    lift_error + 7.0 * f32_rounding * cruise.max_lift,
    slope_doubt + pull_doubt + cruise.skew * cruise.fastest * cruise.fastest,
  )
}

pub inline fn value_of(terms: Polynomial, x: F32) -> F32 {
  x
    .mul_add(terms[5], terms[4])
    .mul_add(x, terms[3])
    .mul_add(x, terms[2])
    .mul_add(x, terms[1])
    .mul_add(x, terms[0])
}

pub inline fn slope_of(terms: Polynomial, x: F32) -> F32 {
  x
    .mul_add(5.0 * terms[5], 4.0 * terms[4])
    .mul_add(x, 3.0 * terms[3])
    .mul_add(x, 2.0 * terms[2])
    .mul_add(x, terms[1])
}

// This is only close, since it leaves out the last term.
pub inline fn bend_of(terms: Polynomial, x: F32) -> F32 {
  x.mul_add(12.0 * terms[4], 6.0 * terms[3]).mul_add(x, 2.0 * terms[2])
}
