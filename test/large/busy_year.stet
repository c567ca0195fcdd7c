// Times a year's plan of 100,000 shots on one camera.

import ../helpers/readme { camera }
import ../helpers/workloads { carrying_shots, mixed }
import ./busy_camera { slack, spiral, timed_plan }
import ./checks { confirm, last_shot }

fn main() {
  (cameras, orders) = ([camera(shots_per_day: 500)], spiral(100_000, days: 365))
  (first, took) = timed_plan(cameras, orders)
  confirm(last_shot(first.outcomes) == "08-02T15:14:18", "the last shot is wrong")

  var digest: u64 = 0
  for booking in first.bookings[0] {
    digest = mixed(mixed(digest, booking.order), booking.shot.second.seconds())
  }

  confirm(digest == 2410962155126176914, "the shots have changed, and their digest is {digest}")
  confirm(took < 30s, "the plan took {took}")
  (_, fifth) = timed_plan(cameras, spiral(20_000, days: 365))
  confirm(took < slack * 5 * fifth, "the plan took {took}, and a fifth of its orders took {fifth}")

  (again, took_again) = timed_plan(cameras, carrying_shots(orders, first))
  confirm(again == first, "planning again changed the plan")
  confirm(took_again < 30s, "planning again took {took_again}")
}
