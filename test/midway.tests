// Planning part-way through a day, with a start and the shots that have been taken.

import overpass { Limits, Order, Plan, Span, Taken, Target, plan }
import ./helpers/cases { at, carrying, high_camera, illinois, outcomes, shots, taken_at, turns }
import ./helpers/readme { camera, lisbon, order_for, sintra, svalbard }

test "an order that loses its shot isn't moved into the past" {
  urgent = Order { ..lisbon(), priority: 2, span: Span(at("09T00:00:00"), at("14T00:00:00")) }
  orders = [carrying(sintra(), "10T11:13:22"), urgent]
  found = plan([camera(shots_per_day: 1)], orders, start: at("09T00:00:00"))
  expect outcomes(found) == ["11T11:30:35 tilt 5.72", "10T11:13:23 tilt 32.74"]
  expect found.changed == [0]
}

test "a shot is kept at the plan's start, but not before it" {
  orders = [carrying(lisbon(), "07T11:57:50")]
  on_time = plan([camera()], orders, start: at("07T11:57:50"))
  expect shots(on_time) == ["0 at 07T11:57:50"] and on_time.changed == []

  late = plan([camera()], orders, start: at("07T11:57:50.1"))
  expect shots(late) == ["0 at 07T11:57:51"] and late.changed == [0]

  expect plan([camera()], orders, start: at("15T00:00:00"))
    == Plan { outcomes: [:no_chance], bookings: [[]], changed: [0] }
}

test "a plan may start at either end of time" {
  first = Moment.checked_from_micros(-(1 << 59)) else panic("not a moment")
  last = Moment.checked_from_micros(1 << 59) else panic("not a moment")
  expect plan([camera()], [lisbon()], start: first) == plan([camera()], [lisbon()])
  expect outcomes(plan([camera()], [lisbon()], start: last)) == ["no chance"]
}

test "a store that's full of taken shots isn't booked again that day" {
  (cameras, noon) = ([camera(shots_per_day: 1)], at("07T12:00:00"))
  found = plan(cameras, [illinois()], noon, List.filled(each(1, 2), taken_at("07T11:57:50")))
  expect outcomes(found) == ["08T17:06:48 tilt 32.29"]
  expect shots(found) == ["0 at 08T17:06:48"]
  expect turns(found) == ["0.00"]
  expect shots(plan(cameras, [illinois()], noon)) == ["0 at 07T16:49:38"]
}

test "a taken shot that's given twice fills two places in the store" {
  (cameras, shot) = ([camera(shots_per_day: 2)], taken_at("07T11:57:50"))
  expect shots(plan(cameras, [illinois()], taken: [shot])) == ["0 at 07T16:49:38"]
  expect shots(plan(cameras, [illinois()], taken: [shot, shot])) == ["0 at 08T17:06:48"]
}

test "a camera needs its time to turn from a taken shot" {
  start = at("07T11:57:47")
  found = plan([camera()], [sintra()], start, [taken_at("07T11:57:46.9")])
  expect outcomes(found) == ["07T11:57:53 tilt 38.68"]
  expect turns(found) == ["0.00"]
  expect shots(plan([camera()], [sintra()], start)) == ["0 at 07T11:57:50"]
}

test "it needs that time from each taken shot, and not just the last" {
  far = taken_at("07T11:57:30", illinois().site)
  alone = plan([camera()], [sintra()], taken: [far])
  expect alone != plan([camera()], [sintra()])
  expect plan([camera()], [sintra()], taken: [taken_at("07T11:57:31"), far]) == alone
}

test "a carried shot isn't kept if a taken shot is in its way, even one after the start" {
  orders = [carrying(sintra(), "07T11:57:50")]
  expect plan([camera()], orders, at("07T00:00:00"), [taken_at("07T11:57:52")]).changed == [0]
  expect plan([camera(shots_per_day: 1)], orders, taken: [taken_at("07T23:59:59.9")]).changed == [0]
}

test "a taken shot on a camera that's gone, or at either end of time, is in nobody's way" {
  end = Moment.checked_from_micros(each(-(1 << 59), 1 << 59)) else panic("not a moment")
  gone = taken_at("07T11:57:50", satellite: each(-1, 1, Int.max_value(), Int.min_value()))
  taken = [gone, Taken { ..gone, satellite: 0, second: end }]
  expect plan([camera(shots_per_day: 1)], [lisbon()], taken: taken) == plan([camera()], [lisbon()])
}

test "a window that opens while the store is full for weeks is used once there's room" {
  taken = List.filled_by(20, i => Taken {
    ..taken_at("07T12:00:00"),
    second: at("07T12:00:00") + 24h * i,
  })

  order = Order { ..lisbon(), span: Span(at("07T00:00:00"), at("28T00:00:00")) }

  found = plan([high_camera(1)], [Order { ..order, limits: Limits(40.0, -90.0) }], taken: taken)
  expect shots(found)[0].starts_with("0 at 27T")
}

test "a taken shot fills only its own camera, even if it's out of sight" {
  taken = [taken_at("07T03:00:00", svalbard().site)]
  found = plan(List.filled(2, camera(shots_per_day: 1)), [lisbon(), sintra()], taken: taken)
  expect shots(found, 0) == ["1 at 10T11:13:22"]
  expect shots(found, 1) == ["0 at 07T11:57:50"]
}

test "the start decides whether an order is crowded out or has no chance" {
  (cameras, taken) = ([camera(shots_per_day: 1)], [taken_at("07T03:00:00", svalbard().site)])
  orders = [Order { ..lisbon(), span: Span(at("07T00:00:00"), at("08T00:00:00")) }]
  expect plan(cameras, orders, at("07T11:00:00"), taken).outcomes == [:crowded_out]
  expect plan(cameras, orders, at("07T12:00:00"), taken).outcomes == [:no_chance]
}

test "yesterday's shot needs its time to turn from, but no room in today's store" {
  (cameras, orders) = ([camera(shots_per_day: 1)], [order_for(13.0, 159.0)])
  (start, site) = (at("10T00:00:00"), Target(14.0, 162.0))
  expect shots(plan(cameras, orders, start)) == ["0 at 10T00:00:05"]

  turning = plan(cameras, orders, start, [taken_at("09T23:59:58", site)])
  expect outcomes(turning) == ["10T00:00:16 tilt 8.10"]
  expect turns(turning) == ["0.00"]

  full = plan(cameras, orders, start, [taken_at("10T00:00:00", site)])
  expect shots(full) == ["0 at 11T00:17:15"]
}
