import overpass { Camera, Elements, Limits, Orbit, Order, Plan, Slot, Span, look }
import random { Rng }
import ./helpers/plain { Site }
import ./helpers/plain_plan { Customer, Job, Past, Satellite }
import ./helpers/samples {
  any_elements, any_site, between, between_or_end, low_elements, site_under, target_of, today,
}
import ../src/earth
import ../src/vector { Vector }

fn any_camera(edit rng: Rng, elements: Elements) -> Camera {
  Camera(
    Orbit(elements),
    max_tilt: between_or_end(edit rng, 0.0, 90.0),
    turn_rate: 0.01 + 89.0 * between_or_end(edit rng, 0.0, 1.0).powi(6),
    settling_seconds: if rng.chance(0.1) { rng.between(1, 3600) } else { rng.between(1, 20) },
    shots_per_day: if rng.chance(0.4) { rng.below(4) } else { 100 },
  )
}

// The orders are around two places on the fleet's tracks, so they compete. Some cameras share an
// orbit, some orders share a site, and the job runs through a midnight.
fn job_of(
  edit rng: Rng,
  seconds: Int,
  elements_near: fn(edit Rng, Moment) -> Elements,
  crowd: Int = 0,
) -> Job {
  midnight = today + 16h + 24h * if rng.chance(0.2) { -rng.below(40_000) } else { rng.below(400) }
  start = midnight - 1s * rng.below(seconds)
  var job = Job {}
  var elements = elements_near(edit rng, start)
  for _ in 0..rng.between(1, 4) {
    if rng.chance(0.5) { elements = elements_near(edit rng, start) }
    job.fleet.push(Satellite { camera: any_camera(edit rng, elements), elements })
  }

  for _ in 0..2 {
    overhead = if rng.chance(0.4) { midnight } else { start + 1s * rng.below(seconds) }
    [x, y, z] = plain.satellite_at(job.fleet[rng.below(job.fleet.size)].elements, overhead)
    turned = earth.rotation_at(overhead.seconds()).to_degrees()
    var near = site_under(edit rng, Vector { x, y, z })
    for _ in 0..crowd + rng.between(1, 12) {
      if rng.chance(0.7) { near = site_under(edit rng, Vector { x, y, z }) }
      site = Site { ..near, longitude: near.longitude - turned }
      job.customers.push(Customer { order: any_order(edit rng, site, start, seconds), site })
    }
  }

  job
}

fn any_order(edit rng: Rng, site: Site, start: Moment, seconds: Int) -> Order {
  from = if rng.chance(0.3) { rng.below(seconds) } else { 0 }
  to = if rng.chance(0.3) { rng.between(from, seconds) } else { seconds }
  min_sun = if rng.chance(0.5) { -90.0 } else { between(edit rng, -60.0, 30.0) }
  Order {
    site: target_of(site),
    limits: Limits(between_or_end(edit rng, 0.5, 90.0), min_sun),
    span: Span(start + 1s * from, start + 1s * to),
    priority: rng.between(-1, 1),
  }
}

// Either some minutes for any fleet, or some days for a low one.
fn any_job(seed: u64) -> Job {
  var rng = random.new(seed)
  if rng.chance(0.6) {
    seconds = rng.between(1, 1500)
    job_of(edit rng, seconds, any_elements)
  } else {
    seconds = rng.between(1, 250_000)
    job_of(edit rng, seconds, low_elements)
  }
}

// The job after its customers were told of their shots, and things have changed. Orbits have
// drifted, a camera may be gone, and orders are cancelled, new, promoted or carry the wrong shot.
fn later_job(edit rng: Rng, job: Job) -> Job {
  var later = Job {}
  for i in 0..job.fleet.size - if rng.chance(0.2) { 1 } else { 0 } {
    drift = between_or_end(edit rng, 0.0, 1.0).powi(3)
    before = job.fleet[i].elements
    elements = Elements { ..before, mean_anomaly: before.mean_anomaly + drift }
    Camera { max_tilt, turn_rate, settling_seconds, shots_per_day, .. } = job.fleet[i].camera
    camera = Camera(Orbit(elements), max_tilt, turn_rate, settling_seconds, shots_per_day)
    later.fleet.push(Satellite { camera, elements })
  }

  for i, outcome in job.plan().outcomes {
    var order = Order { ..job.customers[i].order, told: outcome.slot() }
    near = order.told?.second else order.span.end
    match rng.below(10) {
      0 => continue
      1 => order.told = none
      2 => order.priority += 1
      3 | 4 => order.told = Slot {
        satellite: rng.between(-1, job.fleet.size),
        second: near + 1ms * rng.between(-20_000, 20_000),
      }
      else => {}
    }

    later.customers.push(Customer { ..job.customers[i], order })
  }

  later
}

fn any_later_job(seed: u64) -> Job {
  var rng = random.new(~seed)
  later_job(edit rng, any_job(seed))
}

// A later job that starts part-way through, often within seconds of a told shot. Its cameras have
// taken shots near the told ones, which may clash, be out of sight or be on a camera that's gone.
fn any_midway_job(seed: u64) -> Job {
  var rng = random.new(seed +% 1), job = any_later_job(seed)
  Order { told: first, span, .. } = rng.choice(job.orders()) else return job
  near = first?.second else (span.start + span.duration() / 2)
  job.start = near + if rng.chance(0.5) { 500ms * rng.between(-4, 4) } else { -1s * rng.below(600) }
  for customer in job.customers {
    told = customer.order.told else continue
    for _ in 0..rng.below(4) {
      job.past.push(Past {
        satellite: told.satellite,
        site: if rng.chance(0.5) { customer.site } else { any_site(edit rng) },
        second: told.second + Duration.from_ms(rng.between(-1000, 1000) << rng.below(16)),
      })
    }
  }

  job
}

test "random orders get the plain version's plan" (seed: u64) {
  set_time_limit(120s)
  job = any_job(seed)
  job.expect_plain_plan()
}

test "windows that last for hours get the plain version's plan" {
  set_time_limit(120s)
  var rng = random.new(u64(each(0..16)))
  job = job_of(edit rng, 9000, any_elements)
  job.expect_plain_plan()
}

test "hundreds of orders, which take several batches, get the plain version's plan" {
  set_time_limit(120s)
  var rng = random.new(u64(each(0..4)))
  job = job_of(edit rng, 100_000, low_elements, crowd: 150)
  job.expect_plain_plan()
}

test "a perfectly stationary camera, whose seconds tie for tilt, gets the plain version's plan" {
  elements = Elements { epoch: today, semi_major_axis_km: 42_166.2584706472, inclination: 0.0 }
  below = Site { latitude: 40.0, longitude: -earth.rotation_at(today.seconds()).to_degrees() }
  (orbit, site, span) = (Orbit(elements), target_of(below), Span(today - 30s, today + 30s))
  tilts = List.filled_by(60, i => look(orbit, site, span.start + 1s * i).tilt)
  expect tilts[..30].any(tilt => tilts[30..].has(tilt))

  order = Order { site, limits: Limits(45.0, -90.0), span, priority: 0 }
  job = Job {
    fleet: [Satellite { camera: Camera(orbit, 45.0, 90.0, 1, 100), elements }],
    customers: List.filled(31, Customer { order, site: below }),
  }

  job.expect_plain_plan()
}

test "the random jobs have every kind of outcome" {
  outcomes = List.filled_by(30, seed => any_job(u64(seed))).flat_map(job => job.plan().outcomes)
  expect outcomes.count(outcome => outcome is :shot(_)) > 100
  expect outcomes.count(outcome => outcome is :crowded_out) > 20
  expect outcomes.count(outcome => outcome is :no_chance) > 20
}

test "nobody's outcome depends on the orders that rank below theirs" (seed: u64, pick: u8) {
  set_time_limit(120s)
  job = each(any_job(seed), any_later_job(seed), any_midway_job(seed))
  orders = job.orders()
  if orders.is_empty() { return }
  Plan { outcomes: with_all, changed, .. } = job.plan()
  rank = List.filled_by(orders.size, i => {
    is_booked_afresh = orders[i].told is none or changed.has(i)
    (-orders[i].priority, is_booked_afresh, orders[i].span.end, i)
  })

  kept = rank.filter(it => it <= rank[pick % orders.size]).map(it => it.3)
  expect Job { ..job, customers: kept.map(i => job.customers[i]) }.plan().outcomes
    == kept.map(i => with_all[i])
}

test "a told shot is only lost to a higher priority, or to an equal that keeps its own" (
  seed: u64,
) {
  set_time_limit(120s)
  job = each(any_later_job(seed), any_midway_job(seed))
  changed = job.plan().changed
  for loser in changed {
    var customers = List<Customer>(), place = 0
    for i, customer in job.customers {
      (order, priority) = (customer.order, job.customers[loser].order.priority)
      is_keeping = order.told is not none and not changed.has(i)
      if i == loser { place = customers.size }
      if i == loser or order.priority > priority or (order.priority == priority and is_keeping) {
        customers.push(customer)
      }
    }

    // It's lost even when all the others are gone.
    expect Job { ..job, customers }.plan().changed.has(place)
  }
}

test "random orders that carry shots get the plain version's plan" (seed: u64) {
  set_time_limit(120s)
  job = any_later_job(seed)
  job.expect_plain_plan()
}

test "random jobs that start part-way through get the plain version's plan" (seed: u64) {
  set_time_limit(120s)
  job = any_midway_job(seed)
  job.expect_plain_plan()
}

test "orders that wait for days while the stores are full get the plain version's plan" (
  seed: u64,
) {
  set_time_limit(120s)
  var rng = random.new(seed), job = job_of(edit rng, 600, low_elements)
  job.customers.truncate(4)
  for edit customer in job.customers {
    span = customer.order.span
    customer.order.span = Span(span.start - 24h * 12, span.end)
  }

  first = job.customers[0]
  for satellite in 0..job.fleet.size {
    Camera { orbit, max_tilt, turn_rate, settling_seconds, .. } = job.fleet[satellite].camera
    job.fleet[satellite].camera = Camera(orbit, max_tilt, turn_rate, settling_seconds, 1)
    for day in 0..rng.between(11, 13) {
      second = first.order.span.start + 24h * day - 6h
      job.past.push(Past { satellite, site: first.site, second })
    }
  }

  job.expect_plain_plan()
}

test "hundreds of orders that carry shots get the plain version's plan" {
  set_time_limit(120s)
  var rng = random.new(u64(each(0..4)))
  first = job_of(edit rng, 100_000, low_elements, crowd: 150)
  job = later_job(edit rng, first)
  job.expect_plain_plan()
}

test "the later jobs have both kept shots and changed ones" {
  jobs = List.filled_by(30, seed => any_later_job(u64(seed)))
  carried = jobs.sum(job => job.orders().count(order => order.told is not none))
  changed = jobs.sum(job => job.plan().changed.size)
  expect changed > 40 and carried - changed > 40
}

test "taken shots often change the plan of a job that starts part-way through" {
  jobs = List.filled_by(40, seed => any_midway_job(u64(seed)))
  expect jobs.count(job => job.plan() != Job { ..job, past: [] }.plan()) > 10
}

test "planning again with each order's shot changes nothing" (seed: u64) {
  set_time_limit(120s)
  var job = each(any_job(seed), any_later_job(seed), any_midway_job(seed))
  first = job.plan()
  for i, outcome in first.outcomes { job.customers[i].order.told = outcome.slot() }
  expect job.plan() == Plan { ..first, changed: [] }
}
