// What the programs that make large plans have in common. Times are in 2027.

import overpass { Camera, Elements, Limits, Orbit, Order, Outcome, Span, Target }

// This is midnight on 7 January.
pub const today = Moment.from_seconds(1_799_280_000)

// It's on the README's orbit, unless it's given another node.
pub fn camera_at(
  mean_anomaly: F64,
  ascending_node: F64 = 84.0,
  shots_per_day: Int = 100,
) -> Camera {
  orbit = Orbit(Elements {
    epoch: today,
    semi_major_axis_km: 6995.0,
    inclination: 97.86,
    ascending_node,
    mean_anomaly,
  })

  Camera(orbit, max_tilt: 45.0, turn_rate: 2.0, settling_seconds: 5, shots_per_day: shots_per_day)
}

pub fn order_for(latitude: F64, longitude: F64, days: Int) -> Order {
  Order {
    site: Target(latitude, longitude),
    limits: Limits(40.0, 15.0),
    span: Span(today, today + 24h * days),
    priority: 1,
  }
}

// When the last of these shots is, as in "01-07T11:57:50". Panics if an order has none.
pub fn last_shot(outcomes: [Outcome]) -> Text {
  seconds = outcomes.map(outcome => outcome.slot()?.second else panic("an order has no shot"))
  last = seconds.max() else panic("there are no orders")
  "{last}".trim_prefix("2027-").trim_suffix(".000Z")
}

pub type Wrong { what: Text }

pub Wrong is Shown {
  fn text(self) -> Text { @what }
}

pub fn confirm(is_right: Bool, what: Str) {
  if not is_right { fail Wrong { what } }
}
