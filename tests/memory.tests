import overpass { Elements, Limits, Orbit, Span, Target, schedules }
import random
import sim
import ./samples { any_elements, any_site, between, between_or_end, sites_around, today }

test "a high fleet that finds nothing takes no memory for each pair of a satellite and a site" {
  orbit = Orbit(Elements { epoch: today, semi_major_axis_km: 9900.0, inclination: 0.0 })
  (orbits, targets) = (List.filled(1000, orbit), List.filled(4000, Target(80.0, 0.0)))
  bytes = sim.bytes_allocated(() => {
    found = schedules(orbits, targets, Limits(2.0, 10.0), Span(today, today + 1m))
    expect found.all(schedule => schedule.windows.is_empty())
  })

  expect bytes < 2 * orbits.size * targets.size
}

// This counts all that's asked for, even if it's soon freed. The solver's scratch space for each
// region would add up, so the sites are kept to a few cities.
test "a search's memory is in proportion to its satellites, its sites and its windows" (seed: u64) {
  set_time_limit(120s)
  var rng = random.new(seed), orbits = List<Orbit>(), targets = List<Target>()
  for _ in 0..rng.between(0, 600) { orbits.push(Orbit(any_elements(edit rng, today))) }
  for _ in 0..rng.between(0, 3) {
    city = any_site(edit rng)
    for _ in 0..rng.between(1, 200) { targets.append(sites_around(edit rng, city)) }
  }

  // A narrow camera has few windows, so they don't hide what else is asked for.
  limits = Limits(between_or_end(edit rng, 0.0, 0.2), between(edit rng, -90.0, 30.0))
  span = Span(today, today + 1s * rng.below(40))
  var windows = 0
  bytes = sim.bytes_allocated(() => {
    windows = schedules(orbits, targets, limits, span).sum(schedule => schedule.windows.size)
  })

  // An atlas takes 8 KB, even with no sites.
  expect bytes <= 10_000 + 4000 * orbits.size + 1000 * targets.size + 500 * windows
}
