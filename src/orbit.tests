import random
import ../test/helpers/samples { any_elements, between }

const epoch = Moment.from_seconds(1_800_000_000)
const landsat = Elements { epoch, semi_major_axis_km: 7077.7, inclination: 98.2 }

// The circle that keeps the same pace, in the same plane.
pub fn circle_of(orbit: Orbit) -> Orbit {
  Orbit { ..orbit, minor_km: orbit.major_km, eccentricity: 0.0 }
}

// This is example 2-1 of Vallado, Fundamentals of Astrodynamics and Applications.
test "Kepler's equation has the textbook's root" {
  root = solve_kepler(235.4.to_radians(), 0.4) else panic("no root")
  expect root.to_degrees().floor_mod(360.0).is_near(220.512074767522, 1e-11)
}

test "the root fits Kepler's equation, even on the thinnest ellipse" {
  e = each(0.0, 1e-4, 0.1, 0.74, 0.95, 0.9914)
  for step in -400..=400 {
    mean = pi * (F64(step) / 400.0).powi(3)  // These crowd around perigee, where it's hardest.
    root = solve_kepler(mean, e) else panic("no root")
    expect (root - e * root.sin() - mean).abs() < 1e-14
  }
}

test "Landsat's track repeats after 16 days, and its orbit keeps pace with the sun" {
  orbit = Orbit(landsat)
  later = orbit.position_at(orbit.epoch + 16 * 86_400)

  // It flies ten million km in that time.
  expect later.minus(orbit.position_at(orbit.epoch)).length() < 150.0
  expect ((orbit.node.rate + earth.turn_rate) * 86_400.0).to_degrees().is_near(0.9856, 0.003)
}

test "a Molniya orbit keeps its apogee over the north" {
  orbit = Orbit(Elements {
    epoch,
    semi_major_axis_km: 26_560.0,
    eccentricity: 0.74,
    inclination: 63.4349,
    argument_of_perigee: 270.0,
    mean_anomaly: 180.0,
  })

  apogee = orbit.position_at(orbit.epoch)
  expect apogee.length().is_near(46_214.4, 1e-6)
  expect (apogee.z / apogee.length()).asin().to_degrees().is_near(63.4349, 1e-6)
  expect (orbit.perigee.rate * 86_400.0 * 365.0).to_degrees().abs() < 0.001
}

test "a geostationary satellite stays over one spot" {
  orbit = Orbit(Elements { epoch, semi_major_axis_km: 42_166.26, inclination: 0.0 })
  later = orbit.position_at(orbit.epoch + each(1..=8) * 30_000)
  expect later.minus(orbit.position_at(orbit.epoch)).length() < 1.0
}

fn Drift.less_whole_turns(self) -> Drift { Drift { ..self, start: within_half_a_turn(@start) } }

// The twin flies the same orbit, so only rounding keeps the two apart.
test "rounding moves a satellite by no more than its bound" (seed: u64) {
  var rng = random.new(seed)
  for _ in 0..20 {
    now = Moment.from_seconds(earth.j2000 + (rng.between(-1 << 38, 1 << 38) >> rng.below(16)))
    elements = any_elements(edit rng, now)

    // A satellite that was near perigee still is, on either side of it.
    anomaly = elements.mean_anomaly + between(edit rng, -0.05, 0.05)
    orbit = Orbit(Elements { ..elements, mean_anomaly: anomaly })
    twin = Orbit {
      ..orbit,
      anomaly: orbit.anomaly.less_whole_turns(),
      perigee: orbit.perigee.less_whole_turns(),
      node: orbit.node.less_whole_turns(),
    }

    second = now.seconds() + rng.below(600)
    expect orbit.position_at(second).angle_to(twin.position_at(second))
      <= orbit.rounding(second, second) + twin.rounding(second, second)
  }
}

test "an epoch's fraction of a second counts" {
  second = epoch.seconds()
  late = Orbit(Elements { ..landsat, epoch: epoch + 500ms }).position_at(second)
  expect late.minus(Orbit(landsat).position_at(second)).length().is_near(3.75, 0.01)
}

test "an ellipse that touches the air or leaves the Earth is refused" {
  expect Orbit(Elements {
    ..landsat,
    semi_major_axis_km: each(705.0, 2e6, F64.nan()),
  }) fails OutOfRange { field: "semi_major_axis_km", .. }

  expect Orbit(Elements {
    ..landsat,
    eccentricity: each(-0.01, 0.09, 1.0, F64.nan()),
  }) fails OutOfRange { field: "eccentricity", .. }

  expect Orbit(Elements {
    ..landsat,
    semi_major_axis_km: 1e6,
    eccentricity: 0.6,
  }) fails OutOfRange { field: "eccentricity", .. }
}

test "a circle right at either limit is accepted" {
  expect Orbit(Elements { ..landsat, semi_major_axis_km: each(6478.137, 1_500_000.0) }) succeeds
}

test "an angle that means nothing is refused" {
  bad = each(F64.nan(), F64.infinity())
  expect Orbit(Elements { ..landsat, inclination: each(bad, -1.0, 180.5) }) fails OutOfRange {
    field: "inclination",
    ..,
  }

  expect Orbit(Elements { ..landsat, ascending_node: bad }) fails OutOfRange {
    field: "ascending_node",
    ..,
  }

  expect Orbit(Elements { ..landsat, argument_of_perigee: bad }) fails OutOfRange {
    field: "argument_of_perigee",
    ..,
  }

  expect Orbit(Elements { ..landsat, mean_anomaly: bad }) fails OutOfRange {
    field: "mean_anomaly",
    ..,
  }
}
