// Books each order in turn, and writes the plan.

import parallel
import ./camera { Camera, LineOfSight }
import ./diary { Diary, Entry }
import ./opening { Hunt, Offer }
import ./order { Order, ranking }
import ./prospect { Prospect }
import ./timetable { Timetable }
import ./view { View, view_at }

pub data Shot {
  satellite: Size,  // This is a position in the list of cameras.
  second: Moment,
  view: View,
}

// An order has no chance if it has no windows, and is crowded out if none has a free second.
pub type Outcome = shot(Shot) | no_chance | crowded_out

pub data Booking {
  order: Size,  // This is a position in the list of orders.
  shot: Shot,
  turn: F64,  // This is in degrees from the camera's shot before, or 0 for its first.
}

pub data Plan {
  outcomes: List<Outcome>,        // There's one for each order.
  bookings: List<List<Booking>>,  // There's a list for each camera, in time order.
}

// This many hunts begin together, on all cores. They're finished one at a time, in order of rank.
const batch_size = 128

pub fn plan_of(cameras: [Camera], orders: [Order]) -> Plan {
  var diaries = cameras.map(camera => Diary(camera))
  var outcomes = List.filled(orders.size, Outcome.no_chance)
  var timetable = Timetable(cameras, orders)
  for places in ranking(orders).chunks(batch_size) {
    var hunts = parallel.map(places, place => Hunt.begin(place, orders[place], timetable, diaries))
    for i, place in places {
      outcomes[place] = match hunts[i].finish(edit timetable, diaries) {
        :free(Offer { satellite, piece }) => {
          prospect = Prospect(orders[place], cameras[satellite])
          second = prospect.best_free_second(piece, diaries[satellite])
          :shot(book(edit diaries, orders, place, satellite, second))
        }
        :no_chance => :no_chance
        :crowded_out => :crowded_out
      }
    }
  }

  bookings = diaries.map(diary => bookings_of(diary.entries, outcomes))
  Plan { outcomes, bookings }
}

// Panics if the shot would break a rule, since only a bug in the search could cause that.
fn book(edit diaries: [Diary], orders: [Order], place: Size, satellite: Size, second: Int) -> Shot {
  Order { site, limits, span, .. } = orders[place]
  camera = diaries[satellite].camera
  view = view_at(camera.orbit, site, second)
  shot = Shot { satellite, second: Moment.from_seconds(second), view }
  if not (span.start <= shot.second < span.end
      and limits.allow(view)
      and view.tilt <= camera.max_tilt) {
    panic("the planner proposed a shot that the order or the camera doesn't allow")
  }

  diaries[satellite].book(Entry {
    order: place,
    second,
    sight: LineOfSight(camera.orbit, site, second),
  })

  shot
}

fn bookings_of(entries: [Entry], outcomes: [Outcome]) -> List<Booking> {
  var bookings = List<Booking>()
  for i, entry in entries {
    :shot(shot) = outcomes[entry.order] else panic("a booked order has no shot")
    turn = if i == 0 { 0.0 } else { entries[i - 1].sight.turn_to(entry.sight) }
    bookings.push(Booking { order: entry.order, shot, turn })
  }

  bookings
}
