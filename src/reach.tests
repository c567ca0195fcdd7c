import random
import ./atlas { Atlas }
import ./path { cell_seconds }
import ./view { view_at }
import ../test/helpers/samples { any_elements, site_under, target_of, today }

// Whether the site is kept for the cell whose middle is at `middle`.
fn is_kept(orbit: Orbit, target: Target, limits: Limits, middle: Int) -> Bool {
  sites = Atlas([target])
  reach = Reach(orbit, limits, sites.lowest_km)
  (below, sun) = (orbit.position_at(middle).direction(), earth.sun_at(middle))
  var near = List<Size>()
  sites.list_near(below, reach.radius, edit near)
  near == [0] and not reach.is_all_dark(below, sun) and not reach.is_dark_at(target, sun)
}

test "a site is kept even if it only just meets the limits, at one end of the cell" (seed: u64) {
  var rng = random.new(seed)
  for _ in 0..20 {
    orbit = Orbit(any_elements(edit rng, today))
    first = today.seconds() + rng.below(600)
    second = if rng.chance(0.5) { first } else { first + cell_seconds - 1 }
    target = target_of(site_under(edit rng, orbit.position_at(second)))
    seen = view_at(orbit, target, second)
    if seen.elevation > 0.0 {
      expect is_kept(orbit, target, Limits(seen.tilt, seen.sun), first + middle_second)
    }
  }
}

// It has come this many degrees from the equator, heading north along a meridian.
fn northbound(km: F64, degrees: F64, longitude: F64 = 0.0) -> Orbit {
  Orbit(orbit.Elements {
    epoch: today,
    semi_major_axis_km: km,
    inclination: 90.0,
    ascending_node: earth.rotation_at(today.seconds()).to_degrees() + longitude,
    mean_anomaly: degrees,
  })
}

test "a site whose horizon leans toward the satellite is kept, though it's over the Earth's edge" {
  (orbit, target) = (northbound(400_000.0, 134.05), Target(45.0, 0.0))
  seen = view_at(orbit, target, today.seconds())
  expect seen.elevation > 0.0
  edge = (target.position.length() / 400_000.0).acos()
  expect target.position.angle_to(orbit.position_at(today.seconds())) > edge
  expect is_kept(orbit, target, Limits(seen.tilt, -90.0), today.seconds())
}

// At midnight in January, the sun is beyond the south pole, and a southern horizon leans toward it.
// A satellite this far off hardly moves, so the site is at the very edge of its reach.
test "a site at the edge of reach is kept, though only its lean gives it enough light" {
  sun = earth.sun_at(today.seconds())
  midnight = sun.y.atan2(sun.x).to_degrees() + 180.0
  orbit = northbound(400_000.0, -each(0.0, 20.0, 40.0), longitude: midnight)
  target = Target(-45.0, midnight)
  seen = view_at(orbit, target, today.seconds())
  expect is_kept(orbit, target, Limits(seen.tilt, seen.sun), today.seconds())
}

test "a site that's too far or too dark is ruled out" {
  orbit = northbound(6878.0, 0.0)
  expect is_kept(orbit, Target(3.0, 0.0), Limits(30.0, 10.0), today.seconds())
  expect not is_kept(orbit, Target(4.0, 0.0), Limits(30.0, 10.0), today.seconds())
  expect not is_kept(orbit, Target(3.0, 0.0), Limits(30.0, 40.0), today.seconds())
}
