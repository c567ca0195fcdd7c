// The README's camera and orders, in January 2027.

import overpass { Camera, Elements, Limits, Orbit, Order, Span, Target }
import time

pub const midnight = time.parse("2027-01-07T00:00:00Z") else panic("not a time")

pub fn camera(
  max_tilt: F64 = 45.0,
  turn_rate: F64 = 2.0,
  shots_per_day: Int = 100,
  mean_anomaly: F64 = 0.0,
  ascending_node: F64 = 84.0,
) -> Camera {
  orbit = Orbit(Elements {
    epoch: midnight,
    semi_major_axis_km: 6995.0,
    inclination: 97.86,
    ascending_node,
    mean_anomaly,
  })

  Camera(orbit, max_tilt, turn_rate, 5, shots_per_day)
}

pub fn order_for(latitude: F64, longitude: F64, days: Int = 7) -> Order {
  Order {
    site: Target(latitude, longitude),
    limits: Limits(40.0, 15.0),
    span: Span(midnight, midnight + 24h * days),
    priority: 1,
  }
}

pub fn lisbon() -> Order { order_for(38.722, -9.139) }

pub fn sintra() -> Order { order_for(38.80, -9.38) }

pub fn svalbard() -> Order { order_for(78.22, 15.65) }
