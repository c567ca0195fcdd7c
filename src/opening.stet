// Finds the first of an order's windows that has a free second.

import ./diary { Diary }
import ./order { Order }
import ./prospect { Prospect }
import ./span { day_of, day_seconds }
import ./sweep { Sighting }
import ./timetable { Approach, Timetable, leg_seconds }

// The camera and the second that an order can have, or why there are none.
pub type Opening = free(Size, Int) | no_chance | crowded_out

// A window with a free second, which is known by its first piece.
data Offer { satellite: Size, piece: Sighting }

// How far one order has got in the search for its opening.
pub type Hunt {
  pub readonly place: Size,
  order: Order,
  from: Int,                 // No window that starts before this has a free second.
  has_window: Bool = false,  // Whether it has come across any, free or not.
}

// Why a hunt stopped. The day that it needs isn't in the timetable yet.
type Stop = found(Offer) | needs_day(Int) | ran_out

pub fn Hunt.new(place: Size, order: Order) -> Hunt {
  Hunt { place, order, from: order.span.start.seconds() }
}

// Passes over the windows that have no free second, as far as the timetable goes. A booking never
// frees one, so this can be done before the order's turn. The window that it stops at may have
// filled by then, so that's tried again.
pub fn Hunt.skip_ahead(take self, timetable: Timetable, diaries: [Diary]) -> Hunt {
  var hunt = self
  _ = hunt.advance(timetable, diaries)
  hunt
}

// Goes on until it has an answer, and lists whatever days that takes.
pub fn Hunt.finish(edit self, edit timetable: Timetable, diaries: [Diary]) -> Opening {
  loop {
    match @advance(timetable, diaries) {
      :needs_day(day) => timetable.add_for_crowded(day, @place)
      :found(Offer { satellite, piece }) => {
        diary = diaries[satellite]
        return :free(satellite, Prospect(@order, diary.camera).best_free_second(piece, diary))
      }
      :ran_out => return if @has_window { :crowded_out } else { :no_chance }
    }
  }
}

// Returns none if it has nothing left to try.
pub fn Hunt.next_day(self, diaries: [Diary]) -> Int? {
  if @from < @order.span.end.seconds() and not diaries.is_empty() { day_of(@from) } else { none }
}

fn Hunt.advance(edit self, timetable: Timetable, diaries: [Diary]) -> Stop {
  while @next_day(diaries) is some(day) {
    approaches = timetable.approaches(@place, day) else return :needs_day(day)
    if @first_offer(approaches, diaries) is some(offer) {
      @from = offer.piece.start
      return :found(offer)
    }

    @from = @first_day_to_try(day + 1, diaries) * day_seconds
  }

  :ran_out
}

// Skipping takes a look from each camera, which costs about as much as trying this many full days.
const least_skip = 8

// Once the order is known to have a window, it can skip the days on which every store is full.
fn Hunt.first_day_to_try(self, day: Int, diaries: [Diary]) -> Int {
  if not @has_window { return day }
  var first = day_of(@order.span.end.seconds()) + 1
  for diary in diaries {
    first = min(first, diary.first_day_with_room(day) else first)
    if first < day + least_skip { return day }
  }

  // A window that opens on a full day may last until there's room.
  is_open = diaries.any(diary => Prospect(@order, diary.camera).is_chance(first * day_seconds))
  if is_open { day } else { first }
}

// Takes one day's approaches.
fn Hunt.first_offer(edit self, approaches: [Approach], diaries: [Diary]) -> Offer? {
  span_end = @order.span.end.seconds()
  min_sun = @order.limits.min_sun.to_radians().sin()
  var first: Offer? = none
  for approach in approaches {
    (start, end) = (max(approach.start, @from), min(approach.end, span_end))
    if first is some(offer) and offer.piece.start < start { break }
    if start >= end or approach.is_dark_at(@order.site, min_sun) { continue }
    diary = diaries[approach.satellite]
    if @offer_in(approach, start, end, diary, rival: first) is some(offer) { first = offer }
  }

  first
}

// Tries the windows that open from `start` up to `end`, unless they come after the rival.
fn Hunt.offer_in(
  edit self,
  approach: Approach,
  start: Int,
  end: Int,
  diary: Diary,
  rival: Offer?,
) -> Offer? {
  // Once the order is known to have a window, only those with an idle second matter. One that's cut
  // at the end of a leg may have that second much later.
  is_cut = end % leg_seconds == 0
  must_reach = if @has_window {
    try diary.first_idle(start, if is_cut { @order.span.end.seconds() } else { end })
  } else {
    start
  }

  prospect = Prospect(@order, diary.camera)
  if approach.is_wide_of(@order.site, diary.camera.orbit, prospect.reach) { return none }
  if must_reach >= end and not prospect.is_chance(must_reach) { return none }

  satellite = approach.satellite
  for piece in prospect.pieces(start, end) {
    @has_window = true
    if rival is some(offer) and (offer.piece.start, offer.satellite) < (piece.start, satellite) {
      break
    }

    // The rest of a window that opened earlier has been tried already.
    if piece.start == start and prospect.is_chance(start - 1) { continue }
    if prospect.has_free_second(piece, diary) { return Offer { satellite, piece } }
  }

  none
}
