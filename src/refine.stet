// Decides which seconds of a cell are chances, and which of them is best.
//
// Every second is graded, so nothing rests on a pass having one peak, or lasting any length of
// time. The grades are estimates. One that's too close to call is settled by `view_at`, so the
// answers are exactly those that `view_at` would give for each second.

import masks
import ./earth
import ./lanes { greater, lesser }
import ./orbit { Orbit }
import ./path { Path, Seconds, cell_seconds, middle_second, node_count }
import ./target { Target, max_height_km }
import ./vector { Vector }
import ./view { Limits, view_at }

// The sine of the sun's height is taken as a straight line through the cell, which is off by less
// than 5e-6.
const sun_doubt = 1e-5

// A second's directness is the squared cosine of its tilt, so higher is better.
pub data Candidate { second: Int, directness: F64 }

// Judges one satellite's seconds.
pub type Judge {
  orbit: Orbit,
  limits: Limits,
  doubt: F64,
  min_directness: F64,
  min_sun: F64,  // This is a sine.
  // These bring the other two estimates to the scale at which `doubt` covers their errors.
  height_scale: F64,
  sun_scale: F64,
}

// The judge is good for the seconds from `start` to `end`.
pub fn Judge.new(orbit: Orbit, limits: Limits, start: Int, end: Int) -> Judge {
  doubt = doubt_for(orbit, orbit.rounding(start, end))
  Judge {
    orbit,
    limits,
    doubt,
    min_directness: limits.max_tilt.to_radians().cos().powi(2),
    min_sun: limits.min_sun.to_radians().sin(),
    height_scale: 1.0 / orbit.apogee_km(),
    sun_scale: doubt / sun_doubt,
  }
}

// How far off an estimate may be. The tests check that real
// errors stay under a tenth of this. It's kept small for a high orbit, whose tilt changes so slowly
// that most seconds would otherwise be too close to call.
fn doubt_for(orbit: Orbit, rounding: F64) -> F64 {
  // Like `rounding`, this is an error in the satellite's position, seen from the Earth's center.
  polynomial = 4.0 * (orbit.fastest_turn() * F64(cell_seconds)).powi(node_count)

  // They look larger from a site, which is closer.
  nearest_km = orbit.perigee_km() - earth.equator_km - max_height_km
  20.0 * (polynomial + rounding) * orbit.perigee_km() / nearest_km
}

// A second's slack is how far it's inside the nearest limit, and is negative if it's outside one.
pub data Grades { directness: Seconds = [0.0; cell_seconds], slack: Seconds = [0.0; cell_seconds] }

// Takes the sun's direction in the middle of the cell.
pub inline fn Judge.grade(self, path: Path, target: Target, sun: Vector, edit grades: Grades) {
  (site, up) = (target.position, target.up)
  horizon = site.dot(up)
  light = (sun.dot(up) - @min_sun) * @sun_scale
  brightening = earth.turn_rate * (sun.y * up.x - sun.x * up.y) * @sun_scale
  for k in 0..cell_seconds {
    position = path.at(k)
    sight = position.minus(site)
    downward = fused_dot(sight, position)
    directness = downward * downward / (fused_dot(sight, sight) * fused_dot(position, position))
    height = (fused_dot(position, up) - horizon) * @height_scale
    grades.directness[k] = directness
    grades.slack[k] =
      lesser(lesser(directness - @min_directness, height), brightening.mul_add(offsets[k], light))
  }
}

const offsets = offsets_from_middle()

fn offsets_from_middle() -> Seconds {
  var seconds = [0.0; cell_seconds]
  for k in 0..cell_seconds { seconds[k] = F64(k - middle_second) }
  seconds
}

inline fn fused_dot(a: Vector, b: Vector) -> F64 { a.x.mul_add(b.x, a.y.mul_add(b.y, a.z * b.z)) }

// Whether `view_at` agrees that the second is a chance, or that it isn't.
spec fn Judge.is_judged(self, is_chance: Bool, target: Target, second: Int) -> Bool {
  Int.min_value() <= second <= Int.max_value()
    and view_at(@orbit, target, second) returns _
    and is_chance == @limits.allow(view_at(@orbit, target, second))
}

// A grade that's too close to call agrees with either answer.
spec fn Judge.grade_agrees(self, slack: F64, target: Target, second: Int) -> Bool {
  -@doubt <= slack <= @doubt or @is_judged(slack > @doubt, target, second)
}

// Returns a bit for each second that's a chance, in the cell that starts at `first`.
pub inline fn Judge.chances(self, grades: Grades, target: Target, first: Int) -> u64 {
  // If no grade is on the wrong side by more than the doubt, these are exactly the chances.
  claim every k in 0..cell_seconds {
    if @grade_agrees(grades.slack[k], target, first + k) {
      @is_judged(has_bit(result, k), target, first + k)
    }
  }

  var sure = u64(masks.bitmask_x32(k => grades.slack[k] > @doubt))
  var unsure = u64(masks.bitmask_x32(k => grades.slack[k] >= -@doubt)) & ~sure
  while unsure != 0 {
    invariant unsure < 1 << cell_seconds and unsure & sure == 0
    invariant every k in 0..cell_seconds {
      if @grade_agrees(grades.slack[k], target, first + k) and not has_bit(unsure, k) {
        @is_judged(has_bit(sure, k), target, first + k)
      }
    }

    k = masks.first_set_bit(unsure)
    if @limits.allow(view_at(@orbit, target, first + k)) { sure |= u64(1) << k }
    unsure = masks.clear_first_set_bit(unsure)
  }

  sure
}

// Returns the best of the seconds from `from` up to `to`, in the cell that starts at `first`.
pub inline fn Judge.best_of(
  self,
  grades: Grades,
  target: Target,
  first: Int,
  from: Int,
  to: Int,
) -> Candidate {
  require 0 <= from < to <= cell_seconds

  (low, high) = (F64(from - middle_second), F64(to - middle_second))
  var in_range = [0.0; cell_seconds]
  for k in 0..cell_seconds {
    in_range[k] = if (low <= offsets[k]) & (offsets[k] < high) {
      grades.directness[k]
    } else {
      -1.0
    }
  }

  near_top = highest(in_range) - 2.0 * @doubt
  var rivals = u64(masks.bitmask_x32(k => in_range[k] >= near_top))
  leader = masks.first_set_bit(rivals)
  var best = Candidate { second: first + leader, directness: in_range[leader] }
  loop {
    rivals = masks.clear_first_set_bit(rivals)
    if rivals == 0 { return best }
    k = masks.first_set_bit(rivals)
    best = @better(best, Candidate { second: first + k, directness: in_range[k] }, target)
  }
}

inline fn highest(values: Seconds) -> F64 {
  var eight = [0.0; 8], four = [0.0; 4]
  for k in 0..8 {
    eight[k] = greater(greater(values[k], values[k + 8]), greater(values[k + 16], values[k + 24]))
  }

  for k in 0..4 { four[k] = greater(eight[k], eight[k + 4]) }
  greater(greater(four[0], four[1]), greater(four[2], four[3]))
}

// The earlier one wins a tie.
pub inline fn Judge.better(
  self,
  earlier: Candidate,
  later: Candidate,
  target: Target,
) -> Candidate {
  later_wins = if (later.directness - earlier.directness).abs() > 2.0 * @doubt {
    later.directness > earlier.directness
  } else {
    view_at(@orbit, target, later.second).tilt < view_at(@orbit, target, earlier.second).tilt
  }

  if later_wins { later } else { earlier }
}
