// Times plans that put many shots on one camera.

import overpass { Camera, Order, Plan, Taken, plan }
import unix
import ../bench/orders { carrying_shots }
import ../bench/planning { mixed }
import ./jobs { camera_at, confirm, last_shot, order_for }

// This is the time on all cores together, which other programs hardly change.
fn busy_time() -> Duration {
  :ok(user, system, _) = Process.resource_usage() else panic("the time can't be measured")
  1us * (user + system)
}

fn timed_plan(cameras: [Camera], orders: [Order], taken: [Taken] = []) -> (Plan, Duration) {
  began = busy_time()
  found = plan(cameras, orders, taken: taken)
  (found, busy_time() - began)
}

// The orders wind round the globe, from south to north.
fn spiral(count: Int, days: Int) -> List<Order> {
  List.filled_by(count, i => order_for(F64(i) / F64(count / 100) - 50.0, 137.5 * F64(i), days))
}

fn plan_a_year() {
  (cameras, orders) = ([camera_at(0.0, shots_per_day: 500)], spiral(100_000, days: 365))
  (first, took) = timed_plan(cameras, orders)
  confirm(last_shot(first.outcomes) == "08-02T15:14:18", "the last shot is wrong")

  var digest: u64 = 0
  for booking in first.bookings[0] {
    digest = mixed(mixed(digest, booking.order), booking.shot.second.seconds())
  }

  confirm(digest == 2410962155126176914, "the shots have changed, and their digest is {digest}")
  confirm(took < 30s, "the plan took {took}")

  (again, took_again) = timed_plan(cameras, carrying_shots(orders, first))
  confirm(again == first, "planning again changed the plan")
  confirm(took_again < 30s, "planning again took {took_again}")
}

fn main() { plan_a_year() }
