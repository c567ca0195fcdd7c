import random { Rng }
import ./orbit { Elements }
import ./region { regions_of }
import ./view { view_at }
import ../tests/samples { between_or_end, low_elements, site_under, target_of, today }

// A satellite that cruises through the day from `start`, and the limits that it does so under.
pub fn any_cruise(edit rng: Rng, start: Int) -> (Cruise, Orbit, Limits) {
  loop {
    orbit = Orbit(low_elements(edit rng, Moment.from_seconds(start)))
    limits = Limits(between_or_end(edit rng, 0.0, 75.0), between_or_end(edit rng, -90.0, 30.0))
    if Cruise.of(0, orbit, limits, start, start + 86_400) is some(cruise) {
      return (cruise, orbit, limits)
    }
  }
}

fn cruises(km: F64, eccentricity: F64, max_tilt: F64) -> Bool {
  orbit = Orbit(Elements { epoch: today, semi_major_axis_km: km, eccentricity, inclination: 97.4 })
  Cruise.of(0, orbit, Limits(max_tilt, 10.0), orbit.epoch, orbit.epoch + 365 * 86_400) is not none
}

test "the orbits that cameras fly are cruises" {
  expect cruises(
    each(6778.0, 6828.0, 7078.0, 7278.0),
    each(0.0, 0.002, 0.02),
    each(0.0, 30.0, 45.0),
  )
}

test "a high orbit, a long one or a view of the horizon isn't" {
  expect not cruises(42_166.0, 0.0, 5.0)
  expect not cruises(7700.0, 0.1, 30.0)
  expect not cruises(6878.0, 0.0, 70.0)
}

test "in a cruise's reach, the tilt falls and then rises, and the site is above the horizon" (
  seed: u64,
) {
  var rng = random.new(seed), is_rising = false, last_tilt = 180.0
  (cruise, orbit, limits) = any_cruise(edit rng, today.seconds())
  target = target_of(site_under(edit rng, orbit.position_at(today.seconds())))
  for second in today.seconds() - 900..today.seconds() + 900 by 3 {
    seen = view_at(orbit, target, second)
    if orbit.position_at(second).angle_to(target.position) > cruise.reach {
      expect not limits.allow(seen)
      continue
    }

    if seen.tilt <= limits.max_tilt { expect seen.elevation > 0.0 }
    if is_rising { expect seen.tilt > last_tilt }
    is_rising = seen.tilt > last_tilt
    last_tilt = seen.tilt
  }
}

test "a short search only rules out the regions that it can't reach" (seed: u64) {
  var rng = random.new(seed)
  (start, end) = (today.seconds(), today.seconds() + rng.between(1, 6000))
  (_, orbit, limits) = any_cruise(edit rng, start)
  cruise = Cruise.of(0, orbit, limits, start, end) else panic("it cruises for a whole day")
  second = each(start, end - 1)
  target = target_of(site_under(edit rng, orbit.position_at(second)))
  region = regions_of([target], 1)[0]
  if orbit.position_at(second).angle_to(region.center) < cruise.reach + max_radius {
    expect cruise.may_reach(region)
  }
}
