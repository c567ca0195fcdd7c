// Times plans for 200 cameras and 20,000 orders around 60 cities: orders [JOB…].
//
// Every order has its own limits and span. Each job prints a digest of its plan, so that two builds
// can be compared. It's then planned again, with each order carrying its shot.

import overpass { Camera, Elements, Limits, Orbit, Order, Plan, Span, plan }
import random
import ./searches { between, fleet_of, mixed, sites_of, today }

// A camera has from half of these numbers up to all of them. An order allows from a tenth of the
// tilt up. `high` is how many of the satellites are geosynchronous or on a Molniya orbit.
pub table Job | tilt: F64 | turn_rate: F64 | settling: Int | store: Int | high: Int {
  usual       | 50.0      | 3.0            | 10            | 200        | 0
  wide        | 90.0      | 3.0            | 10            | 200        | 0
  narrow      | 1.0       | 3.0            | 10            | 200        | 0
  full        | 50.0      | 3.0            | 10            | 3          | 0
  slow        | 50.0      | 0.2            | 10            | 200        | 0
  slowest     | 50.0      | 0.02           | 10            | 200        | 0
  unsettled   | 50.0      | 3.0            | 3600          | 200        | 0
  mixed       | 50.0      | 3.0            | 10            | 200        | 8
}

fn high_orbit(i: Int) -> Orbit {
  is_molniya = i % 2 == 0
  Orbit(Elements {
    epoch: today,
    semi_major_axis_km: if is_molniya { 26_560.0 } else { 42_166.0 },
    eccentricity: if is_molniya { 0.74 } else { 0.0 },
    inclination: if is_molniya { 63.4 } else { 1.0 },
    ascending_node: 45.0 * F64(i),
    argument_of_perigee: 270.0,
  })
}

pub fn morning_of(job: Job, drift: F64 = 0.0) -> (List<Camera>, List<Order>) {
  var rng = random.new(1), cameras = List<Camera>(), orders = List<Order>()
  for i, low_orbit in fleet_of(edit rng, 200, drift) {
    cameras.push(
      Camera(
        if i < job.high { high_orbit(i) } else { low_orbit },
        max_tilt: between(edit rng, job.tilt / 2.0, job.tilt),
        turn_rate: between(edit rng, job.turn_rate / 2.0, job.turn_rate),
        settling_seconds: rng.between(job.settling / 2, job.settling),
        shots_per_day: rng.between(job.store / 2, job.store),
      )
    )
  }

  // Three in four can be shot from the first second on, so the first day is crowded.
  for site in sites_of(edit rng, 20_000) {
    end = rng.between(3600, 14 * 86_400)
    start = if rng.chance(0.25) { rng.below(end) } else { 0 }
    orders.push(Order {
      site,
      limits: Limits(between(edit rng, job.tilt / 10.0, job.tilt), between(edit rng, -10.0, 40.0)),
      span: Span(today + 1s * start, today + 1s * end),
      priority: rng.below(5),
    })
  }

  (cameras, orders)
}

// The job's cameras, with each low one about 5 km farther along its orbit.
pub fn fresh_cameras(job: Job) -> List<Camera> { morning_of(job, drift: 0.04).0 }

pub fn carrying_shots(orders: [Order], found: Plan) -> List<Order> {
  List.filled_by(orders.size, i => Order { ..orders[i], told: found.outcomes[i].slot() })
}

fn run_again(why: Str, cameras: [Camera], orders: [Order]) {
  began = Clock.monotonic()
  found = plan(cameras, orders)
  Log.line("  {why} took {Clock.monotonic() - began}")
  carried = orders.count(order => order.told is not none)
  Console.print("  {why}: {found.changed.size} of {carried} changed")
}

fn run(job: Job) {
  (cameras, orders) = morning_of(job)
  began = Clock.monotonic()
  found = plan(cameras, orders)
  Log.line("{job.name} took {Clock.monotonic() - began}")

  var digest: u64 = 0
  for booking in found.bookings.flat_map(bookings => bookings) {
    for number in [booking.order, booking.shot.satellite, booking.shot.second.seconds()] {
      digest = mixed(digest, number)
    }
  }

  shots = found.outcomes.count(outcome => outcome is :shot(_))
  crowded = found.outcomes.count(outcome => outcome is :crowded_out)
  Console.print("{job.name}: {shots} shots, {crowded} crowded out, digest {digest}")

  told = carrying_shots(orders, found)
  run_again("the same again", cameras, told)
  run_again("200 cancelled", cameras, told[200..])
  run_again("fresh orbits", fresh_cameras(job), told)
}

fn main() {
  names = Env.args()
  for job in Job.all {
    if names.is_empty() or names.any(name => name == job.name) { run(job) }
  }
}
