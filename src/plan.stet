// What a plan tells its caller.

part terms/plan

import ./aim { Aim, LineOfSight }
import ./camera { Camera }
import ./history { Taken }
import ./order { Order, Slot }
import ./schedule { is_allowed }
import ./span { utc_day }
import ./target { Target }
import ./view { View, is_view }

pub data Shot {
  satellite: Size,  // This is a position in the list of cameras.
  second: Moment,
  view: View,
}

// An order has no chance if it has no windows, and is crowded out if none has a free second.
pub type Outcome = shot(Shot) | no_chance | crowded_out

// What an order carries into the next plan, to keep this outcome's shot.
pub fn Outcome.slot(self) -> Slot? {
  :shot(shot) = self else return none
  Slot { satellite: shot.satellite, second: shot.second }
}

pub data Booking {
  order: Size,  // This is a position in the list of orders.
  shot: Shot,
  turn: F64,  // This is in degrees from the camera's shot before, or 0 for its first.
}

pub data Plan {
  outcomes: List<Outcome>,        // There's one for each order.
  bookings: List<List<Booking>>,  // There's a list for each camera, in time order.
  // The positions of the orders that carried a shot and didn't get it, lowest first.
  changed: List<Size> = [],
}
