// Finds when a fleet of satellites can photograph sites on the ground, and plans their shots.

pub module

import ./src/camera
import ./src/findings
import ./src/history
import ./src/input
import ./src/orbit
import ./src/order
import ./src/plan as plans
import ./src/planner
import ./src/schedule
import ./src/search
import ./src/span
import ./src/target
import ./src/view

pub type Booking = plans.Booking
pub type Camera = camera.Camera
pub type Elements = orbit.Elements
pub type Limits = view.Limits
pub type Orbit = orbit.Orbit
pub type Order = order.Order
pub type Outcome = plans.Outcome
pub type OutOfRange = input.OutOfRange
pub type Plan = plans.Plan
pub type Schedule = schedule.Schedule
pub type Shot = plans.Shot
pub type Slot = order.Slot
pub type Span = span.Span
pub type Taken = history.Taken
pub type Target = target.Target
pub type View = view.View
pub type Window = schedule.Window

// Returns a schedule for each target, in the same order. It has every second of the span at which
// `limits` allows what `look` gives.
pub fn schedules(
  orbits: [Orbit],
  targets: [Target],
  limits: Limits,
  period: Span,
) -> List<Schedule> {
  claim result.size == targets.size

  // Windows are in order of their starts and satellites, and one satellite's never overlap.
  claim every found in result {
    schedule.are_sorted(found.windows) and schedule.are_apart(found.windows)
  }

  // The wait has no window in it, and is the first of the longest that don't.
  claim every found in result {
    schedule.is_longest_wait(found.longest_wait, found.windows, period)
  }

  claim every found in result {
    every window in found.windows {
      schedule.is_inside(window, period) and schedule.is_allowed(window.view, limits)
    }
  }

  // A window's view is what its satellite sees of the target in that position, at its best moment.
  claim every i, found in result {
    every window in found.windows { schedule.has_true_view(window, orbits, targets[i]) }
  }

  // A caller who looks for themselves sees the same, to the last bit.
  claim every i, found in result {
    every window in found.windows {
      if look(orbits[window.satellite], targets[i], window.best) returns seen {
        identical(seen, window.view)
      }
    }
  }

  // Nobody is offered a best moment at which their site is hidden, too dark or too far to the side.
  claim every i, found in result {
    every window in found.windows {
      if look(orbits[window.satellite], targets[i], window.best) returns seen {
        seen.elevation > 0.0 and seen.sun >= limits.min_sun and seen.tilt <= limits.max_tilt
      }
    }
  }

  // The search leaves out no satellite or target, and each pass that the solver or the sweep hands
  // back is offered as a window.
  claim search.offers_all_found(result, findings.Request { orbits, targets, limits, span: period })

  search.search(orbits, targets, limits, period)
}

// Books the orders one at a time: by higher priority, then by the earlier end of their spans, and
// then by their places in the list. Each takes the first of its windows that has a free second, and
// in it the free second with the least tilt. A booked shot never moves, so another plan might serve
// more orders.
//
// Before any order of a priority is booked that way, the shots that its orders carry are tried, in
// the same order. Each is kept if it's still allowed and free.
//
// If the plan has a `start`, each order is treated as though its span began no earlier. Each
// `taken` shot needs its time and its room in the store, like a booked one, but isn't in the plan.
pub fn plan(
  cameras: [Camera],
  orders: [Order],
  start: Moment? = none,
  taken: [Taken] = [],
) -> Plan {
  claim result.outcomes.size == orders.size and result.bookings.size == cameras.size

  // A camera takes just the shots that customers were promised.
  claim result.agrees()

  // We write to each customer who was told of a shot and didn't get it, and to no others.
  claim plans.are_the_changed(result.changed, orders, result.outcomes)

  // A camera has time to turn and settle between any two of its shots, if either is booked.
  claim every i, bookings in result.bookings {
    plans.leave_time(bookings, cameras[i], orders)
      and plans.are_clear_of(bookings, taken, i, cameras[i], orders)
  }

  // It can store each day's, counting those that it has already taken.
  claim every i, bookings in result.bookings { plans.fit_in_store(bookings, taken, i, cameras[i]) }

  claim every i, bookings in result.bookings { plans.have_true_turns(bookings, cameras[i], orders) }

  // Nobody is promised a shot that's outside their span, hidden, too dark or too far to the side.
  claim every i, outcome in result.outcomes {
    if outcome is :shot(Shot { satellite, second, view: seen }) {
      orders[i].span.start <= second < orders[i].span.end
        and seen.elevation > 0.0
        and seen.sun >= orders[i].limits.min_sun
        and seen.tilt <= orders[i].limits.max_tilt
        and seen.tilt <= cameras[satellite].max_tilt
    }
  }

  // Nobody is promised a shot in the past.
  claim every outcome in result.outcomes {
    if outcome is :shot(shot) and start is some(now) { now <= shot.second }
  }

  // A caller who looks for themselves sees the same, to the last bit.
  claim every i, outcome in result.outcomes {
    if outcome is :shot(shot) {
      if look(cameras[shot.satellite].orbit, orders[i].site, shot.second) returns seen {
        identical(seen, shot.view)
      }
    }
  }

  planner.plan_of(cameras, orders, start, taken)
}

// How the satellite sees the target at the start of the second that `moment` is in.
pub fn look(satellite: Orbit, site: Target, moment: Moment) -> View {
  view.view_at(satellite, site, moment.seconds())
}
