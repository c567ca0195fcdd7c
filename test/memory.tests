import overpass { Camera, Elements, Limits, Orbit, Order, Span, Target, plan, schedules }
import random { Rng }
import sim
import ./helpers/samples { any_elements, any_site, between, between_or_end, sites_around, today }

test "a high fleet that finds nothing takes no memory for each pair of a satellite and a site" {
  orbit = Orbit(Elements { epoch: today, semi_major_axis_km: 9900.0, inclination: 0.0 })
  (orbits, targets) = (List.filled(1000, orbit), List.filled(4000, Target(80.0, 0.0)))
  bytes = sim.bytes_allocated(() => {
    found = schedules(orbits, targets, Limits(2.0, 10.0), Span(today, today + 1m))
    expect found.all(schedule => schedule.windows.is_empty())
  })

  expect bytes < 2 * orbits.size * targets.size
}

// This counts all that's asked for, even if it's soon freed. The solver's scratch space for each
// region would add up, so the sites are kept to a few cities.
test "a search's memory is in proportion to its satellites, its sites and its windows" (seed: u64) {
  set_time_limit(120s)
  var rng = random.new(seed), orbits = List<Orbit>(), targets = List<Target>()
  for _ in 0..rng.between(0, 600) { orbits.push(Orbit(any_elements(edit rng, today))) }
  for _ in 0..rng.between(0, 3) {
    city = any_site(edit rng)
    for _ in 0..rng.between(1, 200) { targets.append(sites_around(edit rng, city)) }
  }

  // A narrow camera has few windows, so they don't hide what else is asked for.
  limits = Limits(between_or_end(edit rng, 0.0, 0.2), between(edit rng, -90.0, 30.0))
  span = Span(today, today + 1s * rng.below(40))
  var windows = 0
  bytes = sim.bytes_allocated(() => {
    windows = schedules(orbits, targets, limits, span).sum(schedule => schedule.windows.size)
  })

  // An atlas takes 8 KB, even with no sites.
  expect bytes <= 10_000 + 4000 * orbits.size + 1000 * targets.size + 500 * windows
}

fn bytes_for(cameras: [Camera], orders: [Order]) -> Int {
  sim.bytes_allocated(() => { _ = plan(cameras, orders) })
}

// The ways in which orders may be left waiting for weeks.
type Wait = no_chance | late_spans | each_other

// These are in the far north, where only the polar camera goes.
fn waiting_orders(edit rng: Rng, wait: Wait, days: Int) -> List<Order> {
  order = Order {
    site: Target(between(edit rng, 75.0, 85.0), between(edit rng, -180.0, 180.0)),
    limits: Limits(45.0, -90.0),
    span: Span(today, today + 24h * days),
    priority: rng.between(-1, 1),
  }

  match wait {
    :no_chance => List.filled(rng.between(1, 5), Order { ..order, limits: Limits(45.0, 45.0) })
    :late_spans =>
      List.filled_by(days, day => Order { ..order, span: Span(today + 24h * day, order.span.end) })
    :each_other => List.filled(days, order)
  }
}

test "orders that wait take about as much memory beside others as alone" (seed: u64, wait: Wait) {
  set_time_limit(120s)
  var rng = random.new(seed)
  days = rng.between(30, 60)
  cameras = List.filled_by(4, i => {
    elements = Elements {
      epoch: today,
      semi_major_axis_km: 6995.0,
      inclination: if i == 0 { 90.0 } else { 40.0 },
      ascending_node: 120.0 * F64(i),
    }

    Camera(Orbit(elements), 60.0, 90.0, 1, shots_per_day: if i == 0 { 1 } else { 1000 })
  })

  quick = List.filled_by(300, _ => Order {
    site: Target(between(edit rng, -40.0, 40.0), between(edit rng, -180.0, 180.0)),
    limits: Limits(60.0, -90.0),
    span: Span(today, today + 24h * days),
    priority: 0,
  })

  waiting = waiting_orders(edit rng, wait, days)
  apart = bytes_for(cameras, quick) + bytes_for(cameras, waiting)
  expect bytes_for(cameras, quick + waiting) < 2 * apart
}
