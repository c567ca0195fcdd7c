import random
import ./aim { LineOfSight }
import ./orbit { Elements }
import ./target { Target }
import ../test/helpers/samples { any_elements, site_under, target_of, today }

fn stationary() -> Orbit {
  Orbit(Elements { epoch: today, semi_major_axis_km: 42_166.26, inclination: 0.0 })
}

test "an impossible camera is refused, by the name of its field" {
  orbit = stationary()
  for tilt in [90.5, -0.1, F64.nan()] {
    expect Camera(orbit, tilt, 2.0, 5, 100) fails OutOfRange { field: "max_tilt", .. }
  }

  for rate in [0.0, 0.009, 90.5, F64.nan()] {
    expect Camera(orbit, 45.0, rate, 5, 100) fails OutOfRange { field: "turn_rate", .. }
  }

  for seconds in [0, 3601, Int.min_value()] {
    expect Camera(orbit, 45.0, 2.0, seconds, 100) fails OutOfRange { field: "settling_seconds", .. }
  }

  expect Camera(orbit, 45.0, 2.0, 5, -1) fails OutOfRange { field: "shots_per_day", .. }
}

test "a camera at the ends of its ranges is accepted" {
  expect Camera(stationary(), 0.0, 0.01, 3600, 0) succeeds
  expect Camera(stationary(), 90.0, 90.0, 1, Int.max_value()) succeeds
}

test "a camera that hangs over one site still turns against the stars" {
  (orbit, site) = (stationary(), Target(0.0, 30.0))
  first = LineOfSight(orbit, site, today.seconds())
  expect first.turn_to(first) == 0.0
  expect first.turn_to(LineOfSight(orbit, site, today.seconds() + 3600)).is_near(15.041, 0.001)
}

test "a line of sight never swings faster than its bound, at any date" (seed: u64) {
  var rng = random.new(seed)
  second = today.seconds()
    + if rng.chance(0.3) { rng.between(-1 << 38, 1 << 38) } else { rng.below(600) }
  camera = Camera(Orbit(any_elements(edit rng, today)), 90.0, 1.0, 1, 1)
  site = target_of(site_under(edit rng, camera.orbit.position_at(second)))
  turn =
    LineOfSight(camera.orbit, site, second).turn_to(LineOfSight(camera.orbit, site, second + 1))
  expect turn < camera.fastest_swing()
}
