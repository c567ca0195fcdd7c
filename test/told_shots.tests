// Planning again, with orders that carry the shots that their customers were told of.

import overpass { Camera, Limits, Order, Plan, Slot, Span, plan }
import ./helpers/cases { at, carrying, outcomes, porto, shots, turns }
import ./helpers/readme { camera, lisbon, sintra, svalbard }

// Expects the last order to be booked as though it carried nothing, and to be the one that's
// changed.
fn expect_last_is_not_kept(cameras: [Camera], orders: [Order]) {
  var bare = copy orders
  bare[bare.size - 1].told = none
  expect plan(cameras, orders) == Plan { ..plan(cameras, bare), changed: [orders.size - 1] }
}

test "an order keeps its shot, though an earlier window is free" {
  found = plan([camera()], [carrying(lisbon(), each("11T11:30:36", "11T11:30:36.9"))])
  expect outcomes(found) == ["11T11:30:36 tilt 3.69"]
  expect found.changed == []
}

test "two neighbors keep the shots that they had" {
  found = plan([camera()], [carrying(lisbon(), "07T11:57:50"), carrying(sintra(), "07T11:57:43")])
  expect outcomes(found) == ["07T11:57:50 tilt 39.77", "07T11:57:43 tilt 38.75"]
  expect shots(found) == ["1 at 07T11:57:43", "0 at 07T11:57:50"]
  expect turns(found) == ["0.00", "3.71"]
  expect found.changed == []
}

test "an order keeps its shot, though a cancellation frees a better second" {
  found = plan([camera()], [carrying(sintra(), "07T11:57:43")])
  expect outcomes(found) == ["07T11:57:43 tilt 38.75"]
  expect turns(found) == ["0.00"]
  expect found.changed == []
  expect shots(plan([camera()], [sintra()])) == ["0 at 07T11:57:50"]
}

test "a newcomer is booked around a kept shot" {
  found = plan([camera()], [carrying(lisbon(), "07T11:57:46"), sintra()])
  expect outcomes(found) == ["07T11:57:46 tilt 39.80", "07T11:57:53 tilt 38.68"]
  expect turns(found) == ["0.00", "3.98"]
  expect found.changed == []
}

test "a kept shot's view comes from the fresh orbit" {
  fresh = camera(mean_anomaly: 0.2)
  order = Order { ..lisbon(), span: Span(at("11T00:00:00"), at("12T00:00:00")) }
  found = plan([fresh], [carrying(order, "11T11:30:36")])
  expect outcomes(found) == ["11T11:30:36 tilt 4.39"]
  expect found.changed == []
  expect outcomes(plan([fresh], [order])) == ["11T11:30:33 tilt 3.80"]
}

test "a kept shot stays on its camera" {
  found = plan([camera(), camera()], [carrying(lisbon(), "11T11:30:36", satellite: 1)])
  expect shots(found, 0).is_empty()
  expect shots(found, 1) == ["0 at 11T11:30:36"]
  expect found.changed == []
}

test "an order whose camera is gone is booked as though it carried nothing" {
  order =
    carrying(lisbon(), "11T11:30:36", satellite: each(1, -1, Int.max_value(), Int.min_value()))
  found = plan([camera()], [order, sintra(), svalbard()])
  expect outcomes(found) == ["07T11:57:50 tilt 39.77", "07T11:57:43 tilt 38.75", "no chance"]
  expect found.changed == [0]
  expect plan([], [order]) == Plan { outcomes: [:no_chance], bookings: [], changed: [0] }
}

test "a shot isn't kept if it's now too steep, too dark or hidden" {
  steep = carrying(lisbon(), "07T11:57:50")
  expect_last_is_not_kept([camera(max_tilt: 39.0)], [steep])
  expect_last_is_not_kept([camera()], [Order { ..steep, limits: Limits(39.0, 15.0) }])
  expect_last_is_not_kept([camera()], [Order { ..steep, limits: Limits(40.0, 30.0) }])

  // Half a lap on, Lisbon is nearly straight down, through the Earth.
  expect_last_is_not_kept([camera(mean_anomaly: 180.0)], [carrying(lisbon(), "11T11:30:36")])
}

test "a shot is only kept from its span's first second to its last" {
  order = Order { ..lisbon(), span: Span(at("11T11:30:29.5"), at("11T11:30:50")) }
  expect shots(plan([camera()], [carrying(order, "11T11:30:30")])) == ["0 at 11T11:30:30"]
  expect shots(plan([camera()], [carrying(order, "11T11:30:49.9")])) == ["0 at 11T11:30:49"]
  expect_last_is_not_kept([camera()], [carrying(order, each("11T11:30:29.9", "11T11:30:50"))])
}

test "a shot at either end of time is outside the span" {
  second = Moment.checked_from_micros(each(-(1 << 59), 1 << 59)) else panic("not a moment")
  expect_last_is_not_kept([camera()], [Order { ..lisbon(), told: Slot { satellite: 0, second } }])
}

test "a shot isn't kept if the camera has no time to turn to it, or no room to store it" {
  first = carrying(lisbon(), "07T11:57:50")
  second = carrying(sintra(), "07T11:57:43")
  expect_last_is_not_kept([camera(turn_rate: 1.0)], [first, second])
  expect_last_is_not_kept([camera(shots_per_day: 1)], [first, second])
  expect_last_is_not_kept([camera(shots_per_day: 0)], [first])
  expect_last_is_not_kept([camera()], [first, first])
}

test "a carried shot gives way to an order of higher priority" {
  urgent = Order { ..sintra(), priority: 2 }
  found = plan([camera()], [carrying(lisbon(), "07T11:57:50"), urgent])
  expect outcomes(found) == ["07T11:57:43 tilt 39.87", "07T11:57:50 tilt 38.65"]
  expect found.changed == [0]

  // It doesn't hold a place in the store either.
  small = plan([camera(shots_per_day: 1)], [carrying(lisbon(), "07T11:57:40"), urgent])
  expect shots(small) == ["1 at 07T11:57:50", "0 at 10T11:13:23"]
}

test "a carried shot holds against a newcomer whose span ends sooner, unless that's more urgent" {
  told = carrying(lisbon(), "11T11:30:36")
  newcomer = Order { ..sintra(), span: Span(at("11T00:00:00"), at("12T00:00:00")) }
  found = plan([camera()], [told, newcomer])
  expect outcomes(found) == ["11T11:30:36 tilt 3.69", "11T11:30:28 tilt 7.27"]
  expect found.changed == []

  urgent = plan([camera()], [told, Order { ..newcomer, priority: 2 }])
  expect shots(urgent) == ["0 at 07T11:57:50", "1 at 11T11:30:35"]
  expect urgent.changed == [0]
}

test "an order that loses its shot doesn't take another's of the same priority" {
  found = plan([camera()], [carrying(lisbon(), "07T00:00:00"), carrying(sintra(), "07T11:57:50")])
  expect shots(found) == ["0 at 07T11:57:43", "1 at 07T11:57:50"]
  expect found.changed == [0]
}

test "of two carried shots that clash, the one whose span ends sooner is kept" {
  sooner = Order { ..sintra(), span: Span(at("07T00:00:00"), at("13T00:00:00")) }
  orders = [lisbon(), sooner].map(order => carrying(order, "07T11:57:50"))
  expect plan([camera()], orders).changed == [0]
}

test "a higher order only moves a carried shot that's in its way" {
  found = plan([camera()], [carrying(lisbon(), "07T11:57:58"), Order { ..sintra(), priority: 2 }])
  expect shots(found) == ["1 at 07T11:57:50", "0 at 07T11:57:58"]
  expect found.changed == []
}

test "the same second on another camera is a change" {
  found = plan([camera()], [carrying(lisbon(), "07T11:57:50", satellite: 1)])
  expect shots(found) == ["0 at 07T11:57:50"]
  expect found.changed == [0]
}

test "the changed orders are listed by their places, whatever their ranks and outcomes" {
  hurried = Order { ..lisbon(), span: Span(at("11T11:30:00"), at("11T11:30:03")) }
  orders = [
    carrying(hurried, "11T11:30:00"),
    Order { ..carrying(hurried, "11T11:30:01"), priority: 3 },
    porto(),
    Order { ..carrying(sintra(), "07T00:00:00"), priority: 2 },
  ]

  found = plan([camera()], orders)
  expect found.outcomes[0] == :crowded_out
  expect found.changed == [0, 3]
}

test "a higher order that loses its shot may take a lower one's" {
  urgent = Order { ..carrying(lisbon(), "07T03:00:00"), priority: 2 }
  found = plan([camera()], [carrying(sintra(), "07T11:57:50"), urgent])
  expect shots(found) == ["0 at 07T11:57:43", "1 at 07T11:57:50"]
  expect found.changed == [0, 1]
}
