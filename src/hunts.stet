// Does most of each order's hunt before its turn, on all cores. This only saves time, since an
// order's opening is the one that it would find if it began at its turn.

import parallel
import sorted { SortedMap }
import ./camera { Camera }
import ./diary { Diary }
import ./ledger { Ledger }
import ./opening { Hunt, Opening }
import ./timetable { Timetable }

// This many hunts skip ahead together. A batch may have several priorities, or a plan in which
// every order has its own would only use one core.
const batch_size = 128

pub type Hunts {
  timetable: Timetable,
  hunts: List<Hunt>,    // There's one for each order.
  ranked: [Size],       // These are the orders' positions, from the highest rank to the lowest.
  ranks: List<Size>,    // This has each order's position in `ranked`.
  batch_end: Size = 0,  // The latest batch stops just before this rank.
}

pub fn Hunts.new(cameras: [Camera], ranked: [Size], ledger: Ledger) -> Hunts {
  from cameras, ranked

  // A hunt needn't know of the plan's start, since it's only given what's left of the order's span.
  // The ledger keeps the caller's own orders, and checks each shot against those and the start.
  orders = ledger.orders.map(order => order.left_at(ledger.start))
  var timetable = Timetable(cameras, orders)
  var hunts = List.filled_by(orders.size, place => Hunt(place, orders[place]))
  skip_ahead_by_day(edit hunts, edit timetable, ledger.diaries)

  var ranks = List.filled(ranked.size, Size(0))
  for rank, place in ranked { ranks[place] = rank }
  Hunts { timetable, hunts, ranked, ranks }
}

// Takes each hunt as far as its first window with a free second. They go through the days together,
// so a day that orders only wait through is listed once, and dropped.
fn skip_ahead_by_day(edit hunts: [Hunt], edit timetable: Timetable, diaries: [Diary]) {
  var waiting = SortedMap<Int, List<Size>>()
  for place, hunt in hunts {
    if hunt.next_day(diaries) is some(day) { waiting.get_or_insert(day, []).push(place) }
  }

  while waiting.pop_first() is some(entry) {
    (day, places) = (entry.key, entry.value)
    timetable.add(day, places)
    skip_ahead(edit hunts, places, timetable, diaries)
    var arrived = List<Size>()
    for place in places {
      next = hunts[place].next_day(diaries) else continue
      if next == day { arrived.push(place) } else { waiting.get_or_insert(next, []).push(place) }
    }

    timetable.keep_only(day, arrived)
  }
}

fn skip_ahead(edit hunts: [Hunt], places: [Size], timetable: Timetable, diaries: [Diary]) {
  for hunt in parallel.map(places, place => hunts[place].skip_ahead(timetable, diaries)) {
    hunts[hunt.place] = hunt
  }
}

// The opening that's left for the order in this position, beside all that the ledger has booked.
pub fn Hunts.opening_for(edit self, place: Size, ledger: Ledger) -> Opening {
  rank = @ranks[place]
  if rank >= @batch_end {
    batch = @ranked[rank..].first_items(batch_size)
    @batch_end = rank + batch.size
    unbooked = batch.filter(it => not ledger.has_shot(it))
    skip_ahead(edit @hunts, unbooked, @timetable, ledger.diaries)
  }

  @hunts[place].finish(edit @timetable, ledger.diaries)
}
