// Finds the first of an order's windows that has a free second.

import ./diary { Diary }
import ./order { Order }
import ./prospect { Prospect }
import ./span { day_of, day_seconds }
import ./sweep { Sighting }
import ./timetable { Approach, Timetable, leg_seconds }

// A window with a free second, which is known by its first piece.
pub data Offer { satellite: Size, piece: Sighting }

pub type Opening = free(Offer) | no_chance | crowded_out

// One order's search for its opening.
pub type Hunt {
  place: Size,
  order: Order,
  from: Int,  // No window that starts before this has a free second.
  best: Opening = :no_chance,
}

// Passes over the windows that have no free second. A booking never frees one, so this can be done
// before the order's turn.
pub fn Hunt.begin(place: Size, order: Order, timetable: Timetable, diaries: [Diary]) -> Hunt {
  var hunt = Hunt { place, order, from: order.span.start.seconds() }
  _ = hunt.advance(timetable, diaries)
  :free(offer) = hunt.best else return hunt

  // This window may have filled by then.
  Hunt { ..hunt, from: offer.piece.start, best: :crowded_out }
}

pub fn Hunt.finish(edit self, edit timetable: Timetable, diaries: [Diary]) -> Opening {
  while @advance(timetable, diaries) is some(day) { timetable.add_day(day) }
  @best
}

// Goes as far as the timetable does. Returns the day that it needs next, or none if it's done.
fn Hunt.advance(edit self, timetable: Timetable, diaries: [Diary]) -> Int? {
  while @from < @order.span.end.seconds() and not diaries.is_empty() {
    day = day_of(@from)
    approaches = timetable.approaches(@place, day) else return day
    @try_day(approaches, diaries)
    if @best is :free(_) { break }
    @from = (day + 1) * day_seconds
  }

  none
}

fn Hunt.try_day(edit self, approaches: [Approach], diaries: [Diary]) {
  span_end = @order.span.end.seconds()
  min_sun = @order.limits.min_sun.to_radians().sin()
  for approach in approaches {
    (start, end) = (max(approach.start, @from), min(approach.end, span_end))
    if @best is :free(offer) and offer.piece.start < start { return }
    if start < end and not approach.is_dark_at(@order.site, min_sun) {
      @try_approach(approach, start, end, diaries[approach.satellite])
    }
  }
}

// Tries the windows that open from `start` up to `end`.
fn Hunt.try_approach(edit self, approach: Approach, start: Int, end: Int, diary: Diary) {
  // Once the order is known to have a window, only those with an idle second matter. One that's cut
  // at the end of a leg may have that second much later.
  is_cut = end % leg_seconds == 0
  must_reach = if @best is :no_chance {
    start
  } else {
    diary.first_idle(start, if is_cut { @order.span.end.seconds() } else { end }) else return
  }

  prospect = Prospect(@order, diary.camera)
  if approach.is_wide_of(@order.site, diary.camera.orbit, prospect.reach) { return }
  if must_reach >= end and not prospect.is_chance(must_reach) { return }

  satellite = approach.satellite
  for piece in prospect.pieces(start, end) {
    if @best is :no_chance { @best = :crowded_out }
    if @best is :free(offer) and (offer.piece.start, offer.satellite) < (piece.start, satellite) {
      return
    }

    // The rest of a window that opened earlier has been tried already.
    if piece.start == start and prospect.is_chance(start - 1) { continue }
    if prospect.has_free_second(piece, diary) { @best = :free(Offer { satellite, piece }) }
  }
}
