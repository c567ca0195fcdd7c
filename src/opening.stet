// Finds the first of an order's windows that has a free second.

import parallel
import sorted { SortedMap }
import ./diary { Diary }
import ./order { Order }
import ./prospect { Prospect }
import ./span { day_of, day_seconds }
import ./sweep { Sighting }
import ./timetable { Approach, Timetable, leg_seconds }

// A window with a free second, which is known by its first piece.
pub data Offer { satellite: Size, piece: Sighting }

pub type Opening = free(Offer) | no_chance | crowded_out

// One order's search for its opening.
pub type Hunt {
  place: Size,
  order: Order,
  from: Int,  // No window that starts before this has a free second.
  best: Opening = :no_chance,
}

// Returns a hunt for each order, which has got as far as its first window with a free second. They
// go through the days together, so a day that orders only wait through is listed once, and dropped.
pub fn begin_hunts(orders: [Order], edit timetable: Timetable, diaries: [Diary]) -> List<Hunt> {
  var hunts = List<Hunt>(), waiting = SortedMap<Int, List<Size>>()
  for place, order in orders {
    hunts.push(Hunt { place, order, from: order.span.start.seconds() })
    if hunts[place].next_day(diaries) is some(day) { waiting.get_or_insert(day, []).push(place) }
  }

  while waiting.pop_first() is some(entry) {
    (day, places) = (entry.key, entry.value)
    timetable.add(day, places)
    var arrived = List<Size>()
    for hunt in parallel.map(places, place => hunts[place].skip_ahead(timetable, diaries)) {
      hunts[hunt.place] = hunt
      next = hunt.next_day(diaries) else continue
      if next == day {
        arrived.push(hunt.place)
      } else {
        waiting.get_or_insert(next, []).push(hunt.place)
      }
    }

    timetable.keep_only(day, arrived)
  }

  hunts
}

// Passes over the windows that have no free second, as far as the timetable goes. A booking never
// frees one, so this can be done before the order's turn.
pub fn Hunt.skip_ahead(take self, timetable: Timetable, diaries: [Diary]) -> Hunt {
  var hunt = self
  _ = hunt.advance(timetable, diaries)
  :free(offer) = hunt.best else return hunt

  // This window may have filled by then.
  Hunt { ..hunt, from: offer.piece.start, best: :crowded_out }
}

pub fn Hunt.finish(edit self, edit timetable: Timetable, diaries: [Diary]) -> Opening {
  while @advance(timetable, diaries) is some(day) { timetable.add_for_crowded(day, @place) }
  @best
}

// Returns none if it has nothing left to try.
fn Hunt.next_day(self, diaries: [Diary]) -> Int? {
  if @from < @order.span.end.seconds() and not diaries.is_empty() { day_of(@from) } else { none }
}

// Goes as far as the timetable does. Returns the day that it needs next, or none if it's done.
fn Hunt.advance(edit self, timetable: Timetable, diaries: [Diary]) -> Int? {
  while @next_day(diaries) is some(day) {
    approaches = timetable.approaches(@place, day) else return day
    @try_day(approaches, diaries)
    if @best is :free(_) { break }
    @from = @first_day_to_try(day + 1, diaries) * day_seconds
  }

  none
}

// Skipping takes a look from each camera, which costs about as much as trying this many full days.
const least_skip = 8

// Once the order is known to have a window, it can skip the days on which every store is full.
fn Hunt.first_day_to_try(self, day: Int, diaries: [Diary]) -> Int {
  if @best is :no_chance { return day }
  var first = day_of(@order.span.end.seconds()) + 1
  for diary in diaries {
    first = min(first, diary.first_day_with_room(day) else first)
    if first < day + least_skip { return day }
  }

  // A window that opens on a full day may last until there's room.
  is_open = diaries.any(diary => Prospect(@order, diary.camera).is_chance(first * day_seconds))
  if is_open { day } else { first }
}

fn Hunt.try_day(edit self, approaches: [Approach], diaries: [Diary]) {
  span_end = @order.span.end.seconds()
  min_sun = @order.limits.min_sun.to_radians().sin()
  for approach in approaches {
    (start, end) = (max(approach.start, @from), min(approach.end, span_end))
    if @best is :free(offer) and offer.piece.start < start { return }
    if start < end and not approach.is_dark_at(@order.site, min_sun) {
      @try_approach(approach, start, end, diaries[approach.satellite])
    }
  }
}

// Tries the windows that open from `start` up to `end`.
fn Hunt.try_approach(edit self, approach: Approach, start: Int, end: Int, diary: Diary) {
  // Once the order is known to have a window, only those with an idle second matter. One that's cut
  // at the end of a leg may have that second much later.
  is_cut = end % leg_seconds == 0
  must_reach = if @best is :no_chance {
    start
  } else {
    diary.first_idle(start, if is_cut { @order.span.end.seconds() } else { end }) else return
  }

  prospect = Prospect(@order, diary.camera)
  if approach.is_wide_of(@order.site, diary.camera.orbit, prospect.reach) { return }
  if must_reach >= end and not prospect.is_chance(must_reach) { return }

  satellite = approach.satellite
  for piece in prospect.pieces(start, end) {
    if @best is :no_chance { @best = :crowded_out }
    if @best is :free(offer) and (offer.piece.start, offer.satellite) < (piece.start, satellite) {
      return
    }

    // The rest of a window that opened earlier has been tried already.
    if piece.start == start and prospect.is_chance(start - 1) { continue }
    if prospect.has_free_second(piece, diary) { @best = :free(Offer { satellite, piece }) }
  }
}
