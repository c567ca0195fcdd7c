// What the small cases of plans are written with. Times are in January 2027.

import overpass { Camera, Elements, Orbit, Order, Plan, Slot, Taken, Target }
import time
import ./readme { lisbon, order_for }

// Takes a day of the month and a time, as in "07T11:57:50".
pub fn at(when: Str) -> Moment { time.parse("2027-01-{when}Z") else panic("not a time") }

// It always sees Lisbon.
pub fn high_camera(shots_per_day: Int) -> Camera {
  orbit = Orbit(Elements {
    epoch: at("07T00:00:00"),
    semi_major_axis_km: 42_166.0,
    inclination: 5.0,
    ascending_node: 100.0,
  })

  Camera(orbit, 45.0, 2.0, 5, shots_per_day)
}

pub fn porto() -> Order { order_for(41.15, -8.61) }

pub fn illinois() -> Order { order_for(38.7, -88.0) }

pub fn carrying(order: Order, when: Str, satellite: Int = 0) -> Order {
  Order { ..order, told: Slot { satellite, second: at(when) } }
}

pub fn taken_at(when: Str, site: Target = lisbon().site, satellite: Int = 0) -> Taken {
  Taken { satellite, site, second: at(when) }
}

pub fn short(moment: Moment) -> Text { "{moment}".trim_prefix("2027-01-").trim_suffix(".000Z") }

pub fn outcomes(found: Plan) -> List<Text> {
  found.outcomes.map(outcome => match outcome {
    :shot(shot) => "{short(shot.second)} tilt {shot.view.tilt.to_fixed(2)}"
    :no_chance => "no chance"
    :crowded_out => "crowded out"
  })
}

// The order and the time of each of a camera's shots.
pub fn shots(found: Plan, satellite: Int = 0) -> List<Text> {
  found.bookings[satellite].map(booking => "{booking.order} at {short(booking.shot.second)}")
}

pub fn turns(found: Plan) -> List<Text> {
  found.bookings[0].map(booking => booking.turn.to_fixed(2))
}
