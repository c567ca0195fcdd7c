// Checks that a plan's time grows in proportion to the shots on one camera.

import overpass { Camera, Order, Plan, Taken, plan }
import random
import unix
import ../helpers/readme { camera, midnight, order_for }
import ../helpers/workloads { carrying_shots }
import ./checks { confirm }

// An order of a large plan may take this many times as long as one of a small plan.
pub const slack = 3

// This is the time on all cores together, which other programs hardly change.
fn busy_time() -> Duration {
  :ok(user, system, _) = Process.resource_usage() else panic("the time can't be measured")
  1us * (user + system)
}

pub fn timed_plan(cameras: [Camera], orders: [Order], taken: [Taken] = []) -> (Plan, Duration) {
  began = busy_time()
  found = plan(cameras, orders, taken: taken)
  (found, busy_time() - began)
}

// The orders wind round the globe, from south to north.
pub fn spiral(count: Int, days: Int) -> List<Order> {
  List.filled_by(count, i => order_for(F64(i) / F64(count / 100) - 50.0, 137.5 * F64(i), days))
}

// These are all over the globe from the first, so it's the store that fills, and not the passes.
fn scattered(count: Int) -> List<Order> {
  var orders = spiral(count, days: 2_900_000), rng = random.new(1)
  rng.shuffle(edit orders)
  orders
}

// The ways in which a camera comes to have many shots.
type Load = full_days | many_days | told_in_any_order | taken | taken_at_once | beside_a_dead_camera

fn time_for(load: Load, count: Int) -> Duration {
  busy = camera(shots_per_day: if load is :many_days { 100 } else { 500 })
  var orders = scattered(count), rng = random.new(2)
  if load is :beside_a_dead_camera {
    return timed_plan([busy, camera(shots_per_day: 0, mean_anomaly: 180.0)], orders).1
  }

  (first, took) = timed_plan([busy], orders)
  match load {
    :told_in_any_order => {
      orders = carrying_shots(orders, first)
      rng.shuffle(edit orders)
      timed_plan([busy], orders).1
    }
    :taken => {
      taken = first.bookings[0].map(it => Taken {
        satellite: 0,
        site: orders[it.order].site,
        second: it.shot.second,
      })

      timed_plan([busy], orders, taken).1
    }
    :taken_at_once => {
      taken = orders.map(order => Taken { satellite: 0, site: order.site, second: midnight - 1h })
      timed_plan([busy], orders, taken).1
    }
    else => took
  }
}

fn grow(load: Load) {
  base = time_for(load, 10_000)
  for times in [4, 16] {
    took = time_for(load, 10_000 * times)
    confirm(
      took < slack * times * base,
      "{load}: {times} times the orders took {took}, from {base}",
    )
  }
}

fn main() {
  for load in Load.all { grow(load) }
}
