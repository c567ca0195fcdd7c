// Books each order in turn.

import parallel
import ./camera { Camera, Taken }
import ./ledger { Ledger, Plan }
import ./opening { Offer, begin_hunts }
import ./order { Order, ranking }
import ./prospect { Prospect }
import ./timetable { Timetable }

// This many hunts skip ahead together, on all cores. They're finished one at a time.
const batch_size = 128

pub fn plan_of(cameras: [Camera], orders: [Order], start: Moment?, taken: [Taken]) -> Plan {
  claim result.is_sound(cameras, orders, start, taken)

  left = orders.map(order => order.left_at(start))
  var books = Ledger(cameras, orders, start, taken), timetable = Timetable(cameras, left)
  begun = begin_hunts(left, edit timetable, books.diaries)
  ranked = ranking(orders)
  var untried = ranked[..]  // The shots that these orders carry haven't been tried.
  for places in ranked.chunks(batch_size) {
    var hunts = parallel.map(places, place => if books.has_shot(place) {
      begun[place]
    } else {
      begun[place].skip_ahead(timetable, books.diaries)
    })

    for i, place in places {
      // A priority's carried shots go before its other orders, but after every higher priority.
      while untried.first() is some(peer) and orders[peer].priority == orders[place].priority {
        books.keep_told_shot(peer)
        untried = untried[1..]
      }

      if books.has_shot(place) { continue }
      match hunts[i].finish(edit timetable, books.diaries) {
        :free(Offer { satellite, piece }) => {
          prospect = Prospect(left[place], cameras[satellite])
          books.book(place, satellite, prospect.best_free_second(piece, books.diaries[satellite]))
        }
        :crowded_out => books.crowd_out(place)
        :no_chance => {}
      }
    }
  }

  books.plan()
}
