import overpass { Elements, Limits, Orbit, Span, Target, schedules }
import sim
import ./samples { today }

test "a high fleet that finds nothing takes no memory for each pair of a satellite and a site" {
  orbit = Orbit(Elements { epoch: today, semi_major_axis_km: 9900.0, inclination: 0.0 })
  (orbits, targets) = (List.filled(1000, orbit), List.filled(4000, Target(80.0, 0.0)))
  bytes = sim.bytes_allocated(() => {
    found = schedules(orbits, targets, Limits(2.0, 10.0), Span(today, today + 1m))
    expect found.all(schedule => schedule.windows.is_empty())
  })

  expect bytes < 2 * orbits.size * targets.size
}
