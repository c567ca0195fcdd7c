// Books each order in turn.

import parallel
import ./camera { Camera, Taken }
import ./ledger { Ledger, Plan }
import ./opening { Hunt, Offer }
import ./order { Order, ranking }
import ./prospect { Prospect }
import ./timetable { Timetable }

// This many hunts begin together, on all cores. They're finished one at a time, in order of rank.
const batch_size = 128

pub fn plan_of(cameras: [Camera], orders: [Order], start: Moment?, taken: [Taken]) -> Plan {
  claim result.is_sound(cameras, orders, start, taken)

  left = orders.map(order => order.left_at(start))
  var books = Ledger(cameras, orders, start, taken), timetable = Timetable(cameras, left)
  for places in ranking(orders).chunks(batch_size) {
    var hunts =
      parallel.map(places, place => Hunt.begin(place, left[place], timetable, books.diaries))
    for i, place in places {
      // A carried shot waits for its order's turn, or it could be in the way of a higher order.
      if books.keep_told_shot(place) { continue }
      match hunts[i].finish(edit timetable, books.diaries) {
        :free(Offer { satellite, piece }) => {
          prospect = Prospect(left[place], cameras[satellite])
          books.book(place, satellite, prospect.best_free_second(piece, books.diaries[satellite]))
        }
        :crowded_out => books.crowd_out(place)
        :no_chance => {}
      }
    }
  }

  books.plan()
}
