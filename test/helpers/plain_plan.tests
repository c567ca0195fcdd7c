// The plain version of a plan. It takes its windows from a search for each order and camera, and
// tries each of their seconds against every shot so far. Its turns come from the plain geometry.

import overpass {
  Camera, Elements, Limits, Order, Outcome, Plan, Shot, Span, Taken, Window, look, plan, schedules,
}
import ./plain { Point, Site }
import ./samples { target_of }

pub data Job {
  fleet: List<Satellite> = [],
  customers: List<Customer> = [],
  start: Moment? = none,
  past: List<Past> = [],
}

// The plain geometry can't use an Orbit or a Target, so each is kept with what it was made from.
pub data Satellite { camera: Camera, elements: Elements }
pub data Customer { order: Order, site: Site }

// A shot that a camera has taken.
pub data Past { satellite: Int, site: Site, second: Moment }

pub fn Job.orders(self) -> List<Order> { @customers.map(it => it.order) }

// The package's plan.
pub fn Job.plan(self) -> Plan {
  taken =
    @past.map(it => Taken { satellite: it.satellite, site: target_of(it.site), second: it.second })
  plan(@fleet.map(it => it.camera), @orders(), @start, taken)
}

data Aim { second: Moment, line: Point }
data Pick { order: Int, shot: Shot, aim: Aim }

fn Job.aim(self, satellite: Int, site: Site, second: Moment) -> Aim {
  position = plain.satellite_at(@fleet[satellite].elements, second)
  Aim { second, line: plain.line_to(position, site, second) }
}

// The camera's taken shots, and those of the picks that are its own.
fn Job.aims_of(self, satellite: Int, picks: [Pick]) -> List<Aim> {
  @past
      .filter(it => it.satellite == satellite)
      .map(it => @aim(satellite, it.site, it.second.round_down(1s)))
    + picks.filter(it => it.shot.satellite == satellite).map(it => it.aim)
}

fn Job.windows_of(self, order: Order) -> List<Window> {
  from = max(order.span.start, @start else order.span.start)
  if from >= order.span.end { return [] }

  var windows = List<Window>()
  for satellite, camera in @fleet.map(it => it.camera) {
    limits = Limits(min(camera.max_tilt, order.limits.max_tilt), order.limits.min_sun)
    found = schedules([camera.orbit], [order.site], limits, Span(from, order.span.end))
    windows.append(found[0].windows.map(window => Window { ..window, satellite }))
  }

  windows.sorted_by(window => (window.start, window.satellite))
}

fn day_of(aim: Aim) -> Int { aim.second.seconds().floor_div(86_400) }

fn is_free(wanted: Aim, camera: Camera, booked: [Aim]) -> Bool {
  booked.count(it => day_of(it) == day_of(wanted)) < camera.shots_per_day
    and booked.all(
      it => (it.second - wanted.second).float_seconds().abs()
        >= F64(camera.settling_seconds) + plain.angle(it.line, wanted.line) / camera.turn_rate
    )
}

// The second that the order carries, as a window of its own, if it's in one of that camera's.
fn told_window(order: Order, windows: [Window]) -> Window? {
  told = try order.told
  window = try windows.first_where(
    it => it.satellite == told.satellite and it.start <= told.second < it.end
  )
  start = told.second.round_down(1s)
  Window { ..window, start, end: start + 1s }
}

fn Job.best_in(self, window: Window, order: Int, picks: [Pick]) -> Pick? {
  satellite = window.satellite
  (camera, booked) = (@fleet[satellite].camera, @aims_of(satellite, picks))
  customer = @customers[order]
  var free = List<Pick>()
  for since_1970 in window.start.seconds()..window.end.seconds() {
    second = Moment.from_seconds(since_1970)
    shot = Shot { satellite, second, view: look(camera.orbit, customer.order.site, second) }
    aim = @aim(satellite, customer.site, second)
    if is_free(aim, camera, booked) { free.push(Pick { order, shot, aim }) }
  }

  free.min_by(it => it.shot.view.tilt)
}

pub fn Job.expect_plain_plan(self) {
  (orders, found) = (@orders(), @plan())
  var places = List.filled_by(orders.size, i => i), picks = List<Pick>(), changed = List<Int>()
  places.sort_by(i => (-i128(orders[i].priority), orders[i].span.end, i))
  windows = orders.map(order => @windows_of(order))
  for peers in places.chunks_by(i => orders[i].priority) {
    var others = List<Int>()
    for place in peers {
      if told_window(orders[place], windows[place]) is some(told)
          and @best_in(told, place, picks) is some(kept) {
        picks.push(kept)
        expect found.outcomes[place] == :shot(kept.shot)
      } else {
        others.push(place)
        if orders[place].told is not none { changed.push(place) }
      }
    }

    for place in others {
      var outcome = Outcome.no_chance
      for window in windows[place] {
        outcome = :crowded_out
        best = @best_in(window, place, picks) else continue
        outcome = :shot(best.shot)
        picks.push(best)
        break
      }

      expect found.outcomes[place] == outcome
    }
  }

  expect found.changed.map(place => Int(place)) == changed.sorted()
  expect (found.outcomes.size, found.bookings.size) == (orders.size, @fleet.size)
  for satellite, bookings in found.bookings {
    booked = picks.filter(it => it.shot.satellite == satellite).sorted_by(it => it.shot.second)
    expect bookings.map(it => (Int(it.order), it.shot)) == booked.map(it => (it.order, it.shot))
    for i, booking in bookings {
      turn = if i == 0 { 0.0 } else { plain.angle(booked[i - 1].aim.line, booked[i].aim.line) }
      expect booking.turn.is_near(turn, 1e-5)
    }
  }
}
