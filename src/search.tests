import random
import ./cruise { any_cruise }
import ./orbit { Elements }
import ./view { view_at }
import ../test/helpers/samples {
  between, between_or_end, low_elements, site_under, sites_around, target_of, today,
}

// The sweep grades every second, so it doesn't rely on anything that the solver does.
fn sweep_for(request: Request) -> List<Schedule> {
  swept = List.filled_by(request.orbits.size, i => Size(i))
  carry_out(Division { ..Division(request), squads: [[]], swept }, request)
}

test "solving for the windows gives what sweeping for them does" (seed: u64) {
  set_time_limit(120s)
  var rng = random.new(seed), orbits = List<Orbit>(), targets = List<Target>()
  start = today
    + 1s * if rng.chance(0.2) { rng.between(-1 << 38, 1 << 38) } else { rng.below(1 << 25) }
  seconds = rng.between(1, 30_000)
  for _ in 0..rng.between(1, 10) { orbits.push(Orbit(low_elements(edit rng, start))) }
  for _ in 0..3 {
    position = orbits[rng.below(orbits.size)].position_at(start.seconds() + rng.below(seconds))
    for _ in 0..rng.below(40) { targets.push(target_of(site_under(edit rng, position))) }
  }

  // Half the time, it's dawn or dusk where the first site is seen.
  span = Span(start, start + 1s * seconds)
  tilt = between_or_end(edit rng, 0.0, 65.0)
  seen =
    search(orbits, targets.first_items(1), Limits(tilt, -90.0), span).flat_map(it => it.windows)
  min_sun = if rng.chance(0.5) and seen.first() is some(window) {
    window.view.sun
  } else {
    between(edit rng, -90.0, 30.0)
  }

  limits = Limits(tilt, min_sun)
  request = Request { orbits, targets, limits, span }
  expect search(orbits, targets, limits, span) == sweep_for(request)
}

test "a satellite that only just cruises gives a city at dawn or dusk what sweeping does" (
  seed: u64,
) {
  set_time_limit(120s)
  var rng = random.new(seed), targets = List<Target>()
  start = today + 1s * rng.below(1 << 25)
  (_, orbit, camera) = any_cruise(edit rng, start.seconds(), edge_share: 0.8)
  second = start.seconds() + rng.below(1000)
  city = site_under(edit rng, orbit.position_at(second))
  for _ in 0..rng.between(1, 4) { targets.append(sites_around(edit rng, city)) }

  limits = Limits(camera.max_tilt, view_at(orbit, targets[0], second).sun)
  span = Span(start, start + 1s * rng.between(1, 8000))
  expect search([orbit], targets, limits, span)
    == sweep_for(Request { orbits: [orbit], targets, limits, span })
}

test "a crowd is solved for in the first and the last seconds of time" {
  start = Moment.from_seconds(each(-576_460_752_303, 576_460_752_303 - 60))
  orbit = Orbit(Elements { epoch: start, semi_major_axis_km: 6878.0, inclination: 97.4 })
  below = orbit.position_at(start.seconds() + each(0, 59))
  east = below.y.atan2(below.x).to_degrees()
  north = below.direction().z.asin().to_degrees()
  targets = List.filled_by(100, i => Target(north + 0.02 * F64(i - 50), east))
  (limits, span) = (Limits(30.0, -90.0), Span(start, start + 60s))
  request = Request { orbits: [orbit], targets, limits, span }
  division = Division(request)
  expect division.swept.is_empty() and division.regions.all(crowd.is_dense)

  found = search([orbit], targets, limits, span)
  expect found.all(schedule => schedule.windows.size == 1)
  expect found == sweep_for(request)
}

test "a fleet that's divided into squads gives what sweeping does" {
  set_time_limit(120s)
  var rng = random.new(1), orbits = List<Orbit>()
  for _ in 0..300 { orbits.push(Orbit(low_elements(edit rng, today))) }
  (targets, limits, span) =
    ([Target(48.0, 2.0), Target(49.0, 3.0)], Limits(30.0, 0.0), Span(today, today + 48h))
  request = Request { orbits, targets, limits, span }
  cruises = orbits.filter_map(orbit => Cruise.of(0, orbit, limits, request.start(), request.end()))
  expect squads_of(cruises, 1, request).size > 1

  found = search(orbits, targets, limits, span)
  expect found[0].windows.size > 100
  expect found == sweep_for(request)
}

test "an almanac is only made for a busy search by day" {
  var rng = random.new(1)
  (cruise, orbit, _) = any_cruise(edit rng, 0)
  targets = List.filled_by(100, i => Target(0.02 * F64(i), 0.0))
  span = Span(Moment.epoch(), Moment.epoch() + 100s)
  request = Request { orbits: [orbit], targets, limits: Limits(30.0, 10.0), span }
  (regions, fleet) = (regions_of(targets, 100), List.filled(100_000, cruise))
  expect almanac_for(regions, fleet, request) == Almanac(0, 100)
  expect almanac_for(regions, [cruise], request) == Almanac.blank()
  expect almanac_for(regions, fleet, Request { ..request, limits: Limits(30.0, 90.0) })
    == Almanac.blank()
}
