// Finds the second that an order takes. Its windows are only worked out as they're needed, by the
// sweep that a search uses for close calls.

import ./camera { Camera }
import ./diary { Diary }
import ./orbit { Orbit }
import ./order { Order }
import ./reach { reach_of }
import ./span { day_of, day_seconds }
import ./sweep { Sighting, sweep_one }
import ./target { Target }
import ./timetable { Approach, Timetable }
import ./view { Limits, view_at }

// The free second with the least tilt in one window.
pub data Offer { window_start: Int, satellite: Size, second: Int }

pub type Opening = free(Offer) | no_chance | crowded_out

// One order's search for its opening.
pub type Hunt {
  pub readonly place: Size,
  order: Order,
  from: Int,  // No window that starts before this has a free second.
  best: Opening = :no_chance,
}

pub fn Hunt.new(place: Size, order: Order) -> Hunt {
  Hunt { place, order, from: order.span.start.seconds() }
}

pub fn Hunt.finish(edit self, edit timetable: Timetable, diaries: [Diary]) -> Opening {
  while @advance(timetable, diaries) is some(day) { timetable.add_day(day) }
  @best
}

// Goes as far as the timetable does. Returns the day that it needs next, or none if it's done.
fn Hunt.advance(edit self, timetable: Timetable, diaries: [Diary]) -> Int? {
  while @from < @order.span.end.seconds() and not diaries.is_empty() {
    day = day_of(@from)
    approaches = timetable.approaches(@place, day) else return day
    @try_day(approaches, diaries)
    if @best is :free(_) { break }
    @from = (day + 1) * day_seconds
  }

  none
}

fn Hunt.try_day(edit self, approaches: [Approach], diaries: [Diary]) {
  span_end = @order.span.end.seconds()
  min_sun = @order.limits.min_sun.to_radians().sin()
  for approach in approaches {
    (start, end) = (max(approach.start, @from), min(approach.end, span_end))
    if @best is :free(offer) and offer.window_start < start { return }
    if start < end and not approach.is_dark_at(@order.site, min_sun) {
      @try_approach(approach, start, end, diaries[approach.satellite])
    }
  }
}

// Tries the windows that open from `start` up to `end`.
fn Hunt.try_approach(edit self, approach: Approach, start: Int, end: Int, diary: Diary) {
  // A busy camera only matters if it may have the order's only windows, or one that lasts into the
  // next day.
  is_busy = @best is not :no_chance and diary.first_idle(start, end) is none
  if is_busy and end % day_seconds != 0 { return }
  prospect = Prospect(@order, diary.camera)
  if is_busy and not prospect.goes_on_at(end) { return }
  if approach.is_wide_of(@order.site, prospect.orbit, prospect.reach) { return }

  satellite = approach.satellite
  for window in prospect.windows(start, end) {
    if @best is :no_chance { @best = :crowded_out }
    if @best is :free(offer) and (offer.window_start, offer.satellite) < (window.start, satellite) {
      return
    }

    // The rest of a window that opened earlier has been tried already.
    if window.start == @from and prospect.is_chance(@from - 1) { continue }
    free = diary.free_runs(@order.site, window.start, prospect.true_end(window.end))
    if prospect.least_tilted(free) is some(second) {
      @best = :free(Offer { window_start: window.start, satellite, second })
    }
  }
}

// What one camera can do for one order, in the seconds from `start` up to `end`.
type Prospect { orbit: Orbit, site: Target, limits: Limits, reach: F64, start: Int, end: Int }

fn Prospect.new(order: Order, camera: Camera) -> Prospect {
  limits = order.limits.tilting_at_most(camera.max_tilt)
  Prospect {
    orbit: camera.orbit,
    site: order.site,
    limits,
    reach: reach_of(camera.orbit, limits.max_tilt, order.site.position.length()),
    start: order.span.start.seconds(),
    end: order.span.end.seconds(),
  }
}

fn Prospect.is_chance(self, second: Int) -> Bool {
  @start <= second < @end and @limits.allow(view_at(@orbit, @site, second))
}

// These are cut at `start` and `end`.
fn Prospect.windows(self, start: Int, end: Int) -> List<Sighting> {
  sweep_one(@orbit, @site, @reach, @limits, start, end)
}

// Whether a window that's cut here, with its approach, would have gone on.
fn Prospect.goes_on_at(self, cut: Int) -> Bool { cut % day_seconds == 0 and @is_chance(cut) }

fn Prospect.true_end(self, cut: Int) -> Int {
  var end = cut
  while @goes_on_at(end) { end = @windows(end, min(end + day_seconds, @end))[0].end }
  end
}

// Takes runs of chances, in time order. The earliest second wins a tie.
fn Prospect.least_tilted(self, runs: [(Int, Int)]) -> Int? {
  bests = runs.map(((start, end)) => @windows(start, end)[0].best.second)
  bests.min_by(second => view_at(@orbit, @site, second).tilt)
}
