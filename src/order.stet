// What a customer asks for, and whose turn comes first.

import ./span { Span }
import ./target { Target }
import ./view { Limits }

// A request for one shot.
pub data Order {
  site: Target,
  limits: Limits,
  span: Span,
  priority: Int,
  told: Slot? = none,  // This is the shot that its customer was told about.
}

// Which camera takes a shot, and when.
pub data Slot {
  satellite: Int,  // This is a position in the list of cameras, which may no longer have it.
  second: Moment,  // This is rounded down to a whole second.
}

// The order as a plan with this start treats it.
internal fn Order.left_at(self, start: Moment?) -> Order {
  Order { ..self, span: @span.left_at(start else @span.start) }
}

// Returns the orders' positions, from the highest rank to the lowest. It's the planner that moves
// those that keep their told shots to the front of their priority.
pub fn ranking(orders: [Order]) -> List<Size> {
  claim is_permutation(result, List.filled_by(orders.size, place => Size(place)))
  claim every j in 0..result.size {
    every i in 0..j {
      (first, next) = (orders[result[i]], orders[result[j]])
      first.priority > next.priority
        or (first.priority == next.priority
          and (first.span.end < next.span.end
            or (first.span.end == next.span.end and result[i] <= result[j])))
    }
  }

  var places = List.filled_by(orders.size, place => Size(place))
  places.sort_with((a, b) => outranks(orders, a, b))
  places
}

fn outranks(orders: [Order], a: Size, b: Size) -> Bool {
  (orders[b].priority, orders[a].span.end, a) < (orders[a].priority, orders[b].span.end, b)
}
