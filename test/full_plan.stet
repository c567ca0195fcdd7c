// Plans the benchmark's mornings, with 200 cameras and 20,000 orders each. Some of the orders are
// then booked again the plain way, around the shots of those that rank above them. So are some of
// a second plan's, whose orbits have drifted and whose orders carry their shots.

import overpass { Camera, Limits, Order, Outcome, Plan, Shot, Slot, Window, look, plan, schedules }
import ./helpers/workloads { Job, carrying_shots, fresh_cameras, morning_of }
import ../src/aim { LineOfSight }

data Morning { cameras: List<Camera>, orders: List<Order>, found: Plan }

fn Morning.rank(self, place: Int, is_keeping: Bool) -> (Int, Bool, Moment, Int) {
  (-@orders[place].priority, not is_keeping, @orders[place].span.end, place)
}

fn Morning.has_kept(self, place: Int) -> Bool {
  @orders[place].told is some(told) and @found.outcomes[place].slot() == told
}

fn Morning.aim(self, place: Int, shot: Shot) -> Aim {
  second = shot.second.seconds()
  Aim { second, sight: LineOfSight(@cameras[shot.satellite].orbit, @orders[place].site, second) }
}

data Aim { second: Int, sight: LineOfSight }

fn is_free(aim: Aim, camera: Camera, booked: [Aim]) -> Bool {
  booked.count(it => it.second / 86_400 == aim.second / 86_400) < camera.shots_per_day
    and booked.all(
      it => F64((it.second - aim.second).abs())
        >= F64(camera.settling_seconds) + it.sight.turn_to(aim.sight) / camera.turn_rate
    )
}

fn Morning.best_in(self, window: Window, place: Int, is_keeping: Bool) -> Shot? {
  Window { satellite, start, end, .. } = window
  camera = @cameras[satellite]
  booked = @found.bookings[satellite]
    .filter(booking => @rank(booking.order, @has_kept(booking.order)) < @rank(place, is_keeping))
    .map(booking => @aim(booking.order, booking.shot))
  shots = List
    .filled_by((end - start).seconds(), i => start + 1s * i)
    .map(second => Shot {
      satellite,
      second,
      view: look(camera.orbit, @orders[place].site, second),
    })
    .sorted_by(shot => shot.view.tilt)
  shots.first_where(shot => is_free(@aim(place, shot), camera, booked))
}

fn Morning.plain_outcome(self, place: Int) -> Outcome {
  Order { site, limits, span, .. } = @orders[place]
  var windows = List<Window>()
  for satellite, camera in @cameras {
    both = Limits(min(limits.max_tilt, camera.max_tilt), limits.min_sun)
    own = schedules([camera.orbit], [site], both, span)[0].windows
    windows.append(own.map(window => Window { ..window, satellite }))
  }

  if @orders[place].told is some(Slot { satellite, second })
      and windows.first_where(it => it.satellite == satellite and it.start <= second < it.end)
        is some(window)
      and @best_in(Window { ..window, start: second, end: second + 1s }, place, is_keeping: true)
        is some(kept) {
    return :shot(kept)
  }

  for window in windows.sorted_by(window => window.start) {
    if @best_in(window, place, is_keeping: false) is some(best) { return :shot(best) }
  }

  if windows.is_empty() { :no_chance } else { :crowded_out }
}

// Tries every 500th order, and the first ten that changed.
fn Morning.is_right(self, name: Str) -> Bool {
  for place in List.filled_by(@orders.size / 500, i => Size(500 * i))
      + @found.changed.first_items(10) {
    if @found.outcomes[place] != @plain_outcome(place) {
      Log.line("order {place} has the wrong outcome in {name}")
      return false
    }
  }

  true
}

pub fn is_right(job: Job) -> Bool {
  (cameras, orders) = morning_of(job)
  found = plan(cameras, orders)
  (fresh, told) = (fresh_cameras(job), carrying_shots(orders, found))
  if plan(cameras, told) != found {
    Log.line("planning again changed {job.name}")
    return false
  }

  Morning { cameras, orders, found }.is_right(job.name)
    and Morning { cameras: fresh, orders: told, found: plan(fresh, told) }.is_right(
      "{job.name}, with fresh orbits"
    )
}

// slow/all_plans.stet tries the other jobs too.
fn main() -> u8 {
  if is_right(:usual) and is_right(:slow) { 0 } else { 1 }
}
