import overpass { Elements, Orbit, Target, look }
import random
import ./helpers/plain
import ./helpers/samples { any_elements, any_site, target_of, today }

test "a view has the plain version's angles" (seed: u64) {
  var rng = random.new(seed)
  elements = any_elements(edit rng, today)
  site = any_site(edit rng)
  moment = today + 1s * rng.below(1200)

  found = look(Orbit(elements), target_of(site), moment)
  expected = plain.view_from(plain.satellite_at(elements, moment), site, moment)
  expect found.tilt.is_near(expected.tilt, 1e-7)
  expect found.elevation.is_near(expected.elevation, 1e-7)
  expect found.sun.is_near(expected.sun, 1e-7)
  expect found.distance_km.is_near(expected.distance_km, 1e-6)
}

test "a moment is rounded down to its second, before 1970 too" {
  second = each(today, Moment.from_seconds(-100))
  orbit = Orbit(Elements { epoch: second, semi_major_axis_km: 7000.0, inclination: 98.0 })
  site = Target(10.0, 20.0)
  expect look(orbit, site, second + 999_999us) == look(orbit, site, second)
  expect look(orbit, site, second - 1us) == look(orbit, site, second - 1s)
  expect look(orbit, site, second - 1s) != look(orbit, site, second)
}
