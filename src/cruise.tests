import random { Rng }
import ./orbit { Elements, circle_of }
import ./region { regions_of }
import ./target { Target }
import ./view { view_at }
import ../test/helpers/samples {
  between, between_or_end, low_elements, site_under, target_of, today,
}

// A satellite that cruises through the day from `start`, and the limits that it does so under. A
// share of them only just cruise, since that's where a bound has the least room.
pub fn any_cruise(edit rng: Rng, start: Int, edge_share: F64 = 0.5) -> (Cruise, Orbit, Limits) {
  loop {
    elements = low_elements(edit rng, Moment.from_seconds(start))
    (orbit, max_tilt) = if rng.chance(edge_share) {
      pushed_to_the_edge(edit rng, elements, start)
    } else {
      (Orbit(elements), between_or_end(edit rng, 0.0, 75.0))
    }

    limits = Limits(max_tilt, between_or_end(edit rng, -90.0, 30.0))
    if Cruise.of(0, orbit, limits, start, start + 86_400) is some(cruise) {
      return (cruise, orbit, limits)
    }
  }
}

// Returns an orbit and all the tilt that it may have. A third of the orbits are first raised as far
// as they may be.
fn pushed_to_the_edge(edit rng: Rng, elements: Elements, start: Int) -> (Orbit, F64) {
  km = elements.semi_major_axis_km
  highest = if rng.chance(0.33) { 20_000.0 } else { km }
  orbit =
    raised(elements, last_where(km, highest, it => does_cruise(raised(elements, it), 0.0, start)))
  (orbit, last_where(0.0, 90.0, tilt => does_cruise(orbit, tilt, start)))
}

fn raised(elements: Elements, km: F64) -> Orbit {
  Orbit(Elements { ..elements, semi_major_axis_km: km })
}

fn does_cruise(orbit: Orbit, max_tilt: F64, start: Int) -> Bool {
  Cruise.of(0, orbit, Limits(max_tilt, 0.0), start, start + 86_400) is not none
}

fn last_where<E>(first: F64, last: F64, holds: fn(F64) -> Bool fails E) -> F64 {
  var low = first, high = last
  for _ in 0..24 {
    middle = (low + high) / 2.0
    if holds(middle) { low = middle } else { high = middle }
  }

  low
}

// What cruise.stet's header defines, measured from the orbit's own positions. A rate is the change
// from the second before to the second after.
pub data Measured { drop: F64, slope: F64, bend: F64, lift: F64, climb: F64 }

pub fn Measured.at(orbit: Orbit, target: Target, second: Int) -> Measured {
  positions = [-1, 0, 1].map(offset => orbit.position_at(second + offset))
  drops = positions.map(it => 2.0 * (it.angle_to(target.position) / 2.0).sin().powi(2))
  lifts = positions.map(it => it.length() / target.position.length() - 1.0)
  Measured {
    drop: drops[1],
    slope: (drops[2] - drops[0]) / 2.0,
    bend: drops[2] - 2.0 * drops[1] + drops[0],
    lift: lifts[1],
    climb: (lifts[2] - lifts[0]) / 2.0,
  }
}

pub fn Measured.clearance(self) -> F64 { @lift - @drop * (1.0 + @lift) }

fn Measured.pull(self) -> F64 { @drop * (2.0 - @drop) * @climb / @clearance() }

fn cruises(km: F64, eccentricity: F64, max_tilt: F64) -> Bool {
  orbit = Orbit(Elements { epoch: today, semi_major_axis_km: km, eccentricity, inclination: 97.4 })
  Cruise.of(0, orbit, Limits(max_tilt, 10.0), orbit.epoch, orbit.epoch + 365 * 86_400) is not none
}

test "the orbits that cameras fly are cruises" {
  expect cruises(
    each(6778.0, 6828.0, 7078.0, 7278.0),
    each(0.0, 0.002, 0.02),
    each(0.0, 30.0, 45.0),
  )
}

test "a high orbit, a long one or a view of the horizon isn't" {
  expect not cruises(42_166.0, 0.0, 5.0)
  expect not cruises(7700.0, 0.1, 30.0)
  expect not cruises(6878.0, 0.0, 70.0)
}

test "each of the conditions turns away an orbit that meets all the others" {
  expect not cruises(7000.0, 0.051, 1.0)  // It's too oval.
  expect not cruises(9000.0, 0.0, 18.0)   // The Earth turns too fast under it.
  expect not cruises(7000.0, 0.0, 62.0)   // It reaches too far.
  expect not cruises(6680.0, 0.0, 70.0)   // Its line of sight comes out of the Earth too near.
  expect not cruises(7708.0, 0.04, 32.0)  // The drop bends too little.
  expect not cruises(6680.0, 0.03, 60.0)  // At perigee, its reach goes over the horizon.
  expect not cruises(6771.0, 0.04, 46.0)  // The pull changes too fast.

  // A thousand years from its epoch, rounding moves it too far.
  orbit = Orbit(Elements { epoch: today, semi_major_axis_km: 7078.0, inclination: 97.4 })
  expect not does_cruise(orbit, 30.0, (today + 1000 * 8766h).seconds())
}

test "in a cruise's reach, the tilt falls and then rises, and the site is above the horizon" (
  seed: u64,
) {
  var rng = random.new(seed), is_rising = false, last_tilt = 180.0
  (cruise, orbit, limits) = any_cruise(edit rng, today.seconds())
  target = target_of(site_under(edit rng, orbit.position_at(today.seconds())))
  for second in today.seconds() - 900..today.seconds() + 900 by 3 {
    seen = view_at(orbit, target, second)
    if orbit.position_at(second).angle_to(target.position) > cruise.reach {
      expect not limits.allow(seen)
      continue
    }

    if seen.tilt <= limits.max_tilt { expect seen.elevation > 0.0 }
    if is_rising { expect seen.tilt > last_tilt }
    is_rising = seen.tilt > last_tilt
    last_tilt = seen.tilt
  }
}

test "a short search only rules out the regions that it can't reach" (seed: u64) {
  var rng = random.new(seed)
  (start, end) = (today.seconds(), today.seconds() + rng.between(1, 6000))
  (_, orbit, limits) = any_cruise(edit rng, start)
  cruise = Cruise.of(0, orbit, limits, start, end) else panic("it cruises for a whole day")
  second = each(start, end - 1)
  target = target_of(site_under(edit rng, orbit.position_at(second)))
  region = regions_of([target], 1)[0]
  if orbit.position_at(second).angle_to(region.center) < cruise.reach + max_radius {
    expect cruise.may_reach(region)
  }
}

// A site that's this far from the point below the satellite, in radians, in any direction.
fn site_off(edit rng: Rng, position: Vector, angle: F64) -> Target {
  (north, east) = (position.direction().z.asin(), position.y.atan2(position.x))
  heading = between(edit rng, 0.0, 2.0 * pi)
  sin_north =
    (north.sin() * angle.cos() + north.cos() * angle.sin() * heading.cos()).clamp(-1.0, 1.0)
  across = (heading.sin() * angle.sin() * north.cos()).atan2(angle.cos() - north.sin() * sin_north)
  Target(
    sin_north.asin().to_degrees(),
    (east + across).to_degrees(),
    between_or_end(edit rng, -1.0, 10.0),
  )
}

test "near the satellite, the lift, its rate and the clearance keep to their bounds" (seed: u64) {
  var rng = random.new(seed)
  (cruise, orbit, _) = any_cruise(edit rng, today.seconds())
  edge = (1.0 - cruise.near_drop).acos()
  for second in today.seconds()..today.seconds() + 7200 by 60 {
    angle = between_or_end(edit rng, 0.0, edge)
    now = Measured.at(orbit, site_off(edit rng, orbit.position_at(second), angle), second)
    expect now.lift <= cruise.max_lift + 1e-12
    expect now.climb.abs() <= cruise.max_climb + 1e-12
    if now.drop <= cruise.near_drop { expect now.clearance() >= cruise.least_clearance - 1e-12 }
  }
}

test "out to the widest angle, the drop bends upward and no site beyond reach has a low tilt" (
  seed: u64,
) {
  var rng = random.new(seed)
  (cruise, orbit, limits) = any_cruise(edit rng, today.seconds())
  for second in today.seconds()..today.seconds() + 7200 by 30 {
    position = orbit.position_at(second)
    target = site_off(edit rng, position, cruise.widest * between_or_end(edit rng, 0.0, 1.0).sqrt())
    if position.angle_to(target.position) > cruise.widest { continue }
    (now, seen) = (Measured.at(orbit, target, second), view_at(orbit, target, second))
    expect now.bend >= cruise.least_bend

    // The solver only looks at the tilt, so it relies on this for the horizon.
    if seen.tilt <= limits.max_tilt { expect now.drop <= cruise.max_drop and seen.elevation > 0.0 }
  }
}

test "where the tilt turns, the pull changes far more slowly than the drop's rate" (seed: u64) {
  var rng = random.new(seed)
  (cruise, orbit, _) = any_cruise(edit rng, today.seconds())
  for _ in 0..10 {
    middle = today.seconds() + rng.below(7200)
    target = site_off(
      edit rng,
      orbit.position_at(middle),
      (1.0 - cruise.near_drop).acos() * between(edit rng, 0.5, 1.0),
    )
    var before = Measured.at(orbit, target, middle - 300)
    for second in middle - 295..middle + 300 by 5 {
      now = Measured.at(orbit, target, second)
      is_near = max(before.drop, now.drop) <= cruise.near_drop
      if is_near and (before.slope < before.pull()) != (now.slope < now.pull()) {
        expect (now.pull() - before.pull()).abs() / 5.0 <= 0.25 * cruise.least_bend
      }

      before = now
    }
  }
}

test "a satellite keeps to its top speed, and stays near where a steady pace would put it" (
  seed: u64,
) {
  var rng = random.new(seed)
  (cruise, orbit, _) = any_cruise(edit rng, today.seconds())
  steady = circle_of(orbit)
  for second in today.seconds()..today.seconds() + 7200 by 120 {
    position = orbit.position_at(second)
    expect position.angle_to(orbit.position_at(second + 1)) <= cruise.fastest + cruise.rounding
    expect position.angle_to(steady.position_at(second)) <= cruise.sway + cruise.rounding
  }
}
