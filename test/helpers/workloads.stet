// An imagery company's fleet, sites and orders at full size. The scripts check what they give, and
// the benchmarks time them.

import overpass { Camera, Elements, Limits, Orbit, Order, Plan, Span, Target }
import random { Rng }
import ./samples { between, today }

const equator_km = 6378.137

// Three in four keep pace with the sun, which takes a steeper orbit the higher they fly. `drift`
// moves each along its orbit, in degrees.
pub fn fleet_of(edit rng: Rng, count: Size, drift: F64 = 0.0) -> List<Orbit> {
  var orbits = List<Orbit>()
  for i in 0..count {
    km = equator_km + between(edit rng, 450.0, 700.0)
    orbits.push(Orbit(Elements {
      epoch: today - Duration.from_ms(rng.below(86_400_000)),
      semi_major_axis_km: km,
      eccentricity: between(edit rng, 0.0, 0.002),
      inclination: if i % 4 == 3 { 53.0 } else { (-(km / 12_352.0).pow(3.5)).acos().to_degrees() },
      ascending_node: between(edit rng, 0.0, 360.0),
      argument_of_perigee: between(edit rng, 0.0, 360.0),
      mean_anomaly: between(edit rng, 0.0, 360.0) + drift,
    }))
  }

  orbits
}

// Each site is within three degrees of one of 60 cities.
pub fn sites_of(edit rng: Rng, count: Size) -> List<Target> {
  var cities = List<(F64, F64)>(), sites = List<Target>()
  for _ in 0..60 {
    cities.push((between(edit rng, -40.0, 62.0), between(edit rng, -180.0, 180.0)))
  }

  for _ in 0..count {
    (north, east) = cities[rng.below(cities.size)]
    sites.push(
      Target(
        north + between(edit rng, -3.0, 3.0),
        east + between(edit rng, -3.0, 3.0),
        between(edit rng, 0.0, 1.0),
      )
    )
  }

  sites
}

// A camera has from half of these numbers up to all of them. An order allows from a tenth of the
// tilt up. `high` is how many of the satellites are geosynchronous or on a Molniya orbit.
pub table Job | tilt: F64 | turn_rate: F64 | settling: Int | store: Int | high: Int {
  usual       | 50.0      | 3.0            | 10            | 200        | 0
  wide        | 90.0      | 3.0            | 10            | 200        | 0
  narrow      | 1.0       | 3.0            | 10            | 200        | 0
  full        | 50.0      | 3.0            | 10            | 3          | 0
  slow        | 50.0      | 0.2            | 10            | 200        | 0
  slowest     | 50.0      | 0.02           | 10            | 200        | 0
  unsettled   | 50.0      | 3.0            | 3600          | 200        | 0
  mixed       | 50.0      | 3.0            | 10            | 200        | 8
}

fn high_orbit(i: Int) -> Orbit {
  is_molniya = i % 2 == 0
  Orbit(Elements {
    epoch: today,
    semi_major_axis_km: if is_molniya { 26_560.0 } else { 42_166.0 },
    eccentricity: if is_molniya { 0.74 } else { 0.0 },
    inclination: if is_molniya { 63.4 } else { 1.0 },
    ascending_node: 45.0 * F64(i),
    argument_of_perigee: 270.0,
  })
}

pub fn morning_of(job: Job, drift: F64 = 0.0) -> (List<Camera>, List<Order>) {
  var rng = random.new(1), cameras = List<Camera>(), orders = List<Order>()
  for i, low_orbit in fleet_of(edit rng, 200, drift) {
    cameras.push(
      Camera(
        if i < job.high { high_orbit(i) } else { low_orbit },
        max_tilt: between(edit rng, job.tilt / 2.0, job.tilt),
        turn_rate: between(edit rng, job.turn_rate / 2.0, job.turn_rate),
        settling_seconds: rng.between(job.settling / 2, job.settling),
        shots_per_day: rng.between(job.store / 2, job.store),
      )
    )
  }

  // Three in four can be shot from the first second on, so the first day is crowded.
  for site in sites_of(edit rng, 20_000) {
    end = rng.between(3600, 14 * 86_400)
    start = if rng.chance(0.25) { rng.below(end) } else { 0 }
    orders.push(Order {
      site,
      limits: Limits(between(edit rng, job.tilt / 10.0, job.tilt), between(edit rng, -10.0, 40.0)),
      span: Span(today + 1s * start, today + 1s * end),
      priority: rng.below(5),
    })
  }

  (cameras, orders)
}

// The job's cameras, with each low one about 5 km farther along its orbit.
pub fn fresh_cameras(job: Job) -> List<Camera> { morning_of(job, drift: 0.04).0 }

pub fn carrying_shots(orders: [Order], found: Plan) -> List<Order> {
  List.filled_by(orders.size, i => Order { ..orders[i], told: found.outcomes[i].slot() })
}

// Adds a number to a digest.
pub fn mixed(digest: u64, n: Int) -> u64 {
  (digest ^ u64.wrap(n)).rotate_left(29) *% 0x9e3779b97f4a7c15
}
