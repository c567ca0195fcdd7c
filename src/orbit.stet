// One satellite's orbit: an ellipse that drifts steadily because of the Earth's bulge (J2).

import math { pi, tau }
import ./earth { equator_km }
import ./input { OutOfRange, check_range, turning_angle }
import ./vector { Vector }

const gravity_km3_per_s2 = 398_600.4418
const j2 = 1.08262668e-3

// Nothing stays in orbit below 100 km, and beyond 1.5 million km the sun takes it from the Earth.
const lowest_km = equator_km + 100.0
const highest_km = 1_500_000.0

// Mean orbital elements at the epoch. Angles are in degrees, and refer to the equator and the
// equinox of that date.
pub data Elements {
  epoch: Moment,
  semi_major_axis_km: F64,  // This is from the Earth's center, so it isn't an altitude.
  eccentricity: F64 = 0.0,
  inclination: F64,
  ascending_node: F64 = 0.0,  // This is the node's right ascension.
  argument_of_perigee: F64 = 0.0,
  mean_anomaly: F64 = 0.0,
}

// An angle that grows steadily from the epoch on, in radians and radians a second.
pub data Drift { start: F64, rate: F64 }

pub inline fn Drift.after(self, seconds: F64) -> F64 { @start + @rate * seconds }

pub type Orbit {
  internal readonly epoch: Int,  // This is a whole second, like every time inside the package.
  internal readonly major_km: F64,
  internal readonly minor_km: F64,
  internal readonly eccentricity: F64,
  internal readonly sin_inclination: F64,
  internal readonly cos_inclination: F64,
  internal readonly anomaly: Drift,
  internal readonly perigee: Drift,
  internal readonly node: Drift,  // This is a longitude, so it includes the Earth's turning.
}

// Whether the elements describe an ellipse that stays in bounds, or at most `slack_km` outside
// them.
spec fn is_possible(elements: Elements, slack_km: F64) -> Bool {
  (major_km, e) = (elements.semi_major_axis_km, elements.eccentricity)
  0.0 <= e < 1.0
    and major_km * (1.0 - e) >= 6478.137 - slack_km
    and major_km * (1.0 + e) <= 1_500_000.0 + slack_km
    and 0.0 <= elements.inclination <= 180.0
    and elements.ascending_node.is_finite()
    and elements.argument_of_perigee.is_finite()
    and elements.mean_anomaly.is_finite()
}

// Fails unless the whole ellipse is at least 100 km above the equator's radius, and within 1.5
// million km of the Earth's center.
pub fn Orbit.new(elements: Elements) -> Orbit fails OutOfRange {
  // Rounding may decide an ellipse that's within a millimeter of a limit.
  claim if succeeds { is_possible(elements, 1e-6) }
  claim if is_possible(elements, -1e-6) { succeeds }

  Elements { epoch, semi_major_axis_km: major_km, eccentricity, .. } = elements
  check_range("semi_major_axis_km", major_km, lowest_km, highest_km)
  max_eccentricity = min(1.0 - lowest_km / major_km, highest_km / major_km - 1.0)
  check_range("eccentricity", eccentricity, 0.0, max_eccentricity)
  check_range("inclination", elements.inclination, 0.0, 180.0)
  node = turning_angle("ascending_node", elements.ascending_node)
  perigee = turning_angle("argument_of_perigee", elements.argument_of_perigee)
  anomaly = turning_angle("mean_anomaly", elements.mean_anomaly)

  inclination = elements.inclination.to_radians()
  cos = inclination.cos()
  roundness = (1.0 - eccentricity * eccentricity).sqrt()
  motion = (gravity_km3_per_s2 / major_km.powi(3)).sqrt()
  bulge = 0.75 * j2 * motion * (equator_km / (major_km * roundness * roundness)).powi(2)
  anomaly_rate = motion + bulge * roundness * (3.0 * cos * cos - 1.0)
  perigee_rate = bulge * (5.0 * cos * cos - 1.0)
  node_rate = -2.0 * bulge * cos

  // The angles are wound back to the start of the epoch's second.
  second = epoch.seconds()
  fraction = F64(epoch.micros().floor_mod(1_000_000)) / 1e6
  Orbit {
    epoch: second,
    major_km,
    minor_km: major_km * roundness,
    eccentricity,
    sin_inclination: inclination.sin(),
    cos_inclination: cos,
    anomaly: Drift { start: anomaly - anomaly_rate * fraction, rate: anomaly_rate },
    perigee: Drift { start: perigee - perigee_rate * fraction, rate: perigee_rate },
    node: Drift {
      start: node - node_rate * fraction - earth.rotation_at(second),
      rate: node_rate - earth.turn_rate,
    },
  }
}

internal fn Orbit.apogee_km(self) -> F64 { @major_km * (1.0 + @eccentricity) }

internal fn Orbit.perigee_km(self) -> F64 { @major_km * (1.0 - @eccentricity) }

// A bound on how fast the point below the satellite moves, in radians a second.
internal fn Orbit.fastest_turn(self) -> F64 {
  at_perigee = @anomaly.rate * ((1.0 + @eccentricity) / (1.0 - @eccentricity).powi(3)).sqrt()
  at_perigee + @perigee.rate.abs() + @node.rate.abs()
}

// A bound on how far rounding moves the satellite from `start` to `end`, as an angle at the Earth's
// center.
internal fn Orbit.rounding(self, start: Int, end: Int) -> F64 {
  elapsed = max((start - @epoch).abs(), (end - @epoch).abs())

  // The mean anomaly is rounded as if it had grown from zero, and a perigee magnifies that.
  seconds = F64(elapsed) + @anomaly.start.abs() / @anomaly.rate
  1e-15 * (@fastest_turn() * seconds + @node.start.abs() + 20.0)
}

// The unit vector at right angles to the orbit's plane. It turns no faster than the node does.
internal fn Orbit.pole_at(self, second: Int) -> Vector {
  (x, y) = turned(0.0, -@sin_inclination, @node.after(F64(second - @epoch)))
  Vector { x, y, z: @cos_inclination }
}

// In km from the Earth's center.
internal fn Orbit.position_at(self, second: Int) -> Vector {
  elapsed = F64(second) - F64(@epoch)
  eccentric = solve_kepler(@anomaly.after(elapsed), @eccentricity)
    else panic("Kepler's equation didn't converge")
  along = @major_km * (eccentric.cos() - @eccentricity)
  across = @minor_km * eccentric.sin()

  (to_node, from_node) = turned(along, across, @perigee.after(elapsed))
  (x, y) = turned(to_node, from_node * @cos_inclination, @node.after(elapsed))
  Vector { x, y, z: from_node * @sin_inclination }
}

// Whether this is what `Orbit.position_at` gives, to the last bit.
pub spec fn is_position(position: Vector, orbit: Orbit, second: Int) -> Bool {
  orbit.position_at(second) returns _ and identical(position, orbit.position_at(second))
}

internal fn turned(x: F64, y: F64, angle: F64) -> (F64, F64) {
  (sin, cos) = (angle.sin(), angle.cos())
  (x * cos - y * sin, x * sin + y * cos)
}

// Newton's method squares its error, so after a step this small nothing is left to correct.
pub const kepler_last_step = 1e-8

// The thinnest ellipse that's allowed takes about ten steps.
pub const kepler_max_steps = 32

// Returns the E from -pi to pi for which E - e sin E is the mean anomaly, less its whole turns.
fn solve_kepler(mean_anomaly: F64, e: F64) -> F64? {
  claim identical(result, kepler_root(mean_anomaly, e))

  reduced = within_half_a_turn(mean_anomaly)
  var eccentric = kepler_start(reduced.abs(), e)
  for done in 0..kepler_max_steps {
    invariant identical(kepler_root(mean_anomaly, e), root_from(eccentric, reduced, e, done))

    step = kepler_step(eccentric, reduced.abs(), e)
    eccentric -= step
    if step.abs() < kepler_last_step { return eccentric.copysign(reduced) }
  }

  none
}

// The root that Newton's method settles on, to the last bit. The lanes have to find the same one.
internal spec fn kepler_root(mean_anomaly: F64, e: F64) -> F64? {
  reduced = within_half_a_turn(mean_anomaly)
  root_from(kepler_start(reduced.abs(), e), reduced, e, 0)
}

// The same, from the guess that's left after `done` steps.
internal spec fn root_from(guess: F64, reduced: F64, e: F64, done: Int) -> F64? {
  decreases kepler_max_steps - done

  if done >= kepler_max_steps { return none }
  step = kepler_step(guess, reduced.abs(), e)
  if step.abs() < kepler_last_step { return (guess - step).copysign(reduced) }
  root_from(guess - step, reduced, e, done + 1)
}

internal inline fn within_half_a_turn(angle: F64) -> F64 {
  angle - tau * (angle / tau).round_half_even()
}

// The curve bends upward from 0 to pi, so Newton's method can't overshoot from a start beyond the
// root. Each of these three starts is beyond it.
internal inline fn kepler_start(mean: F64, e: F64) -> F64 {
  min(min(mean + e, mean / (1.0 - e)), pi)
}

internal inline fn kepler_step(eccentric: F64, mean: F64, e: F64) -> F64 {
  (eccentric - e * eccentric.sin() - mean) / (1.0 - e * eccentric.cos())
}
