// Times plans for 200 cameras and 20,000 orders around 60 cities: orders [JOB…].
//
// Every order has its own limits and span. Each job prints a digest of its plan, so that two builds
// can be compared. It's then planned again, with each order carrying its shot.

import overpass { Camera, Order, plan }
import ../test/helpers/workloads { Job, carrying_shots, fresh_cameras, mixed, morning_of }

fn run_again(why: Str, cameras: [Camera], orders: [Order]) {
  began = Clock.monotonic()
  found = plan(cameras, orders)
  Log.line("  {why} took {Clock.monotonic() - began}")
  carried = orders.count(order => order.told is not none)
  Console.print("  {why}: {found.changed.size} of {carried} changed")
}

fn run(job: Job) {
  (cameras, orders) = morning_of(job)
  began = Clock.monotonic()
  found = plan(cameras, orders)
  Log.line("{job.name} took {Clock.monotonic() - began}")

  var digest: u64 = 0
  for booking in found.bookings.flat_map(bookings => bookings) {
    for number in [booking.order, booking.shot.satellite, booking.shot.second.seconds()] {
      digest = mixed(digest, number)
    }
  }

  shots = found.outcomes.count(outcome => outcome is :shot(_))
  crowded = found.outcomes.count(outcome => outcome is :crowded_out)
  Console.print("{job.name}: {shots} shots, {crowded} crowded out, digest {digest}")

  told = carrying_shots(orders, found)
  run_again("the same again", cameras, told)
  run_again("200 cancelled", cameras, told[200..])
  run_again("fresh orbits", fresh_cameras(job), told)
}

fn main() {
  names = Env.args()
  for job in Job.all {
    if names.is_empty() or names.any(name => name == job.name) { run(job) }
  }
}
