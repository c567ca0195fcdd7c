// The rules of booking: whose turn it is, and what they get.

import ./camera { Camera }
import ./history { Taken }
import ./hunts { Hunts }
import ./ledger { Ledger }
import ./order { Order, ranking }
import ./plan { Plan }

pub fn plan_of(cameras: [Camera], orders: [Order], start: Moment?, taken: [Taken]) -> Plan {
  claim result.is_sound(cameras, orders, start, taken)

  ranked = ranking(orders)
  var books = Ledger(cameras, orders, start, taken), hunts = Hunts(cameras, ranked, books)

  // For each priority, from the highest down, the carried shots go first and then the rest.
  for peers in ranked.chunks_by(place => orders[place].priority) {
    for place in peers { books.keep_told_shot(place) }
    for place in peers {
      if books.has_shot(place) { continue }
      match hunts.opening_for(place, books) {
        :free(satellite, second) => books.book(place, satellite, second)
        :crowded_out => books.crowd_out(place)
        :no_chance => {}
      }
    }
  }

  books.plan()
}
