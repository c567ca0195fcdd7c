// Plans for a few sites, in January 2027.

import overpass {
  Camera, Elements, Limits, Orbit, Order, Plan, Shot, Slot, Span, Taken, Target, plan, schedules,
}
import time
import ./helpers/readme { camera, lisbon, order_for, sintra, svalbard }

// Takes a day of the month and a time, as in "07T11:57:50".
fn at(when: Str) -> Moment { time.parse("2027-01-{when}Z") else panic("not a time") }

fn porto() -> Order { order_for(41.15, -8.61) }

fn outcomes(found: Plan) -> List<Text> {
  found.outcomes.map(outcome => match outcome {
    :shot(shot) => "{short(shot.second)} tilt {shot.view.tilt.to_fixed(2)}"
    :no_chance => "no chance"
    :crowded_out => "crowded out"
  })
}

fn short(moment: Moment) -> Text { "{moment}".trim_prefix("2027-01-").trim_suffix(".000Z") }

// The order and the time of each of a camera's shots.
fn shots(found: Plan, satellite: Int = 0) -> List<Text> {
  found.bookings[satellite].map(booking => "{booking.order} at {short(booking.shot.second)}")
}

fn turns(found: Plan) -> List<Text> { found.bookings[0].map(booking => booking.turn.to_fixed(2)) }

test "the smaller of the camera's and the order's tilt limits applies" {
  expect outcomes(plan([camera()], [lisbon()])) == ["07T11:57:50 tilt 39.77"]
  fussy = Order { ..lisbon(), limits: Limits(35.0, 15.0) }
  expect outcomes(plan([camera()], [fussy])) == ["10T11:13:23 tilt 32.74"]
  expect outcomes(plan([camera(max_tilt: 30.0)], [lisbon()])) == ["11T11:30:36 tilt 3.69"]
}

test "of two neighbors with the same best moment, the first in the list gets it" {
  found = plan([camera()], [lisbon(), sintra()])
  expect outcomes(found) == ["07T11:57:50 tilt 39.77", "07T11:57:43 tilt 38.75"]
  expect shots(found) == ["1 at 07T11:57:43", "0 at 07T11:57:50"]
  expect turns(found) == ["0.00", "3.71"]
}

test "a higher priority goes first, and then an earlier end" {
  sooner = Span(at("07T00:00:00"), at("13T00:00:00"))
  found = plan(
    [camera()],
    each(
      [lisbon(), Order { ..sintra(), priority: 2 }],
      [lisbon(), Order { ..sintra(), span: sooner }],
      [Order { ..lisbon(), span: sooner }, Order { ..sintra(), priority: 2 }],
      [
        Order { ..lisbon(), priority: Int.min_value() },
        Order { ..sintra(), priority: Int.max_value() },
      ],
    ),
  )

  expect outcomes(found) == ["07T11:57:43 tilt 39.87", "07T11:57:50 tilt 38.65"]
  expect turns(found) == ["0.00", "3.95"]
}

test "a slower camera takes a later shot, or none" {
  span = Span(at("11T00:00:00"), at("12T00:00:00"))
  orders = [lisbon(), porto(), order_for(37.02, -7.93)].map(order => Order { ..order, span })
  quick = plan([camera()], orders)
  expect shots(quick) == ["1 at 11T11:29:56", "0 at 11T11:30:36", "2 at 11T11:30:59"]
  expect turns(quick) == ["0.00", "3.14", "13.33"]

  slow = plan([camera(turn_rate: 0.5)], orders)
  expect shots(slow) == ["1 at 11T11:29:56", "0 at 11T11:30:36", "2 at 11T11:32:09"]
  expect outcomes(slow)[2] == "11T11:32:09 tilt 37.76"
  expect turns(slow) == ["0.00", "3.14", "43.94"]

  slowest = plan([camera(turn_rate: 0.1)], orders)
  expect shots(slowest) == ["1 at 11T11:29:56", "0 at 11T11:30:36"]
  expect slowest.outcomes[2] == :crowded_out
}

test "a full store puts an order off to another day" {
  found = plan([camera(shots_per_day: 1)], [lisbon(), sintra(), porto()])
  expect shots(found) == ["0 at 07T11:57:50", "1 at 10T11:13:22", "2 at 11T11:29:56"]
  expect outcomes(plan([camera(shots_per_day: 0)], [lisbon()])) == ["crowded out"]
}

test "an order with no shot is told why" {
  hurried = Order { ..lisbon(), span: Span(at("11T11:30:00"), at("11T11:30:03")) }
  orders = [hurried, hurried, svalbard()]
  expect outcomes(plan([camera()], orders))
    == ["11T11:30:02 tilt 20.64", "crowded out", "no chance"]
  expect outcomes(plan([], orders)) == ["no chance", "no chance", "no chance"]
}

test "a second camera is only used when the first has no room" {
  roomy = plan([camera(), camera()], [lisbon(), lisbon()])
  expect shots(roomy, 0) == ["1 at 07T11:57:43", "0 at 07T11:57:50"]
  expect roomy.bookings[1].is_empty()

  small = camera(shots_per_day: 1)
  tight = plan([small, small], [lisbon(), lisbon(), lisbon()])
  expect shots(tight, 0) == ["0 at 07T11:57:50", "2 at 10T11:13:23"]
  expect shots(tight, 1) == ["1 at 07T11:57:50"]
}

test "either list may be empty, and so may a span" {
  expect plan([], []) == Plan { outcomes: [], bookings: [] }
  expect plan([camera()], []) == Plan { outcomes: [], bookings: [[]] }
  span = Span(at("11T11:30:36"), at("11T11:30:36"))
  expect outcomes(plan([camera()], [Order { ..lisbon(), span }])) == ["no chance"]
}

// It always sees Lisbon.
fn high_camera(shots_per_day: Int) -> Camera {
  orbit = Orbit(Elements {
    epoch: at("07T00:00:00"),
    semi_major_axis_km: 42_166.0,
    inclination: 5.0,
    ascending_node: 100.0,
  })

  Camera(orbit, 45.0, 2.0, 5, shots_per_day)
}

test "a window that lasts for days comes first, even when only its later days are free" {
  order = Order {
    ..lisbon(),
    limits: Limits(40.0, -90.0),
    span: Span(at("07T00:00:00"), at("10T00:00:00")),
  }

  found = plan([camera(), high_camera(shots_per_day: 1)], List.filled(4, order))
  expect found.bookings[1].map(
    booking => (booking.shot.second - order.span.start).seconds() / 86_400
  ) == [0, 1, 2]
  expect found.bookings[0].map(booking => Int(booking.order)) == [3]

  window = schedules([high_camera(1).orbit], [order.site], order.limits, order.span)[0].windows[0]
  expect found.outcomes[0] == :shot(Shot { satellite: 1, second: window.best, view: window.view })
}

test "an order with no real deadline is served as soon as it can be" {
  order = Order { ..lisbon(), span: Span(at("07T00:00:00"), Moment.from_seconds(576_460_752_303)) }
  expect outcomes(plan([camera()], [order])) == ["07T11:57:50 tilt 39.77"]
  expect outcomes(plan([], [order])) == ["no chance"]
  expect outcomes(plan([camera(shots_per_day: 0)], [order])) == ["crowded out"]
}

test "one plan can have orders at both ends of time" {
  (first, last) = (Moment.from_seconds(-576_460_752_303), Moment.from_seconds(576_460_752_303))
  orders = [Span(first, first + 72h), Span(last - 72h, last)].map(span => Order {
    ..lisbon(),
    limits: Limits(45.0, -90.0),
    span,
  })

  for i, outcome in plan([camera()], orders).outcomes {
    Order { site, limits, span, .. } = orders[i]
    window = schedules([camera().orbit], [site], limits, span)[0].windows[0]
    expect outcome == :shot(Shot { satellite: 0, second: window.best, view: window.view })
  }

  expect outcomes(plan([camera(shots_per_day: 0)], orders)) == ["crowded out", "crowded out"]
}

test "a lone order gets a long window's best moment, wherever in it that is" {
  start = at("07T00:00:00") + 3h * each(0..8)
  Order { site, .. } = lisbon()
  (limits, span) = (Limits(40.0, -90.0), Span(start, start + 30h))
  window = schedules([high_camera(1).orbit], [site], limits, span)[0].windows[0]
  expect plan([high_camera(1)], [Order { site, limits, span, priority: 1 }]).outcomes
    == [:shot(Shot { satellite: 0, second: window.best, view: window.view })]
}

fn carrying(order: Order, when: Str, satellite: Int = 0) -> Order {
  Order { ..order, told: Slot { satellite, second: at(when) } }
}

test "an order keeps its shot, though an earlier window is free" {
  found = plan([camera()], [carrying(lisbon(), each("11T11:30:36", "11T11:30:36.9"))])
  expect outcomes(found) == ["11T11:30:36 tilt 3.69"]
  expect found.changed == []
}

test "two neighbors keep the shots that they had" {
  found = plan([camera()], [carrying(lisbon(), "07T11:57:50"), carrying(sintra(), "07T11:57:43")])
  expect outcomes(found) == ["07T11:57:50 tilt 39.77", "07T11:57:43 tilt 38.75"]
  expect shots(found) == ["1 at 07T11:57:43", "0 at 07T11:57:50"]
  expect turns(found) == ["0.00", "3.71"]
  expect found.changed == []
}

test "an order keeps its shot, though a cancellation frees a better second" {
  found = plan([camera()], [carrying(sintra(), "07T11:57:43")])
  expect outcomes(found) == ["07T11:57:43 tilt 38.75"]
  expect turns(found) == ["0.00"]
  expect found.changed == []
  expect shots(plan([camera()], [sintra()])) == ["0 at 07T11:57:50"]
}

test "a newcomer is booked around a kept shot" {
  found = plan([camera()], [carrying(lisbon(), "07T11:57:46"), sintra()])
  expect outcomes(found) == ["07T11:57:46 tilt 39.80", "07T11:57:53 tilt 38.68"]
  expect turns(found) == ["0.00", "3.98"]
  expect found.changed == []
}

test "a kept shot's view comes from the fresh orbit" {
  fresh = camera(mean_anomaly: 0.2)
  order = Order { ..lisbon(), span: Span(at("11T00:00:00"), at("12T00:00:00")) }
  found = plan([fresh], [carrying(order, "11T11:30:36")])
  expect outcomes(found) == ["11T11:30:36 tilt 4.39"]
  expect found.changed == []
  expect outcomes(plan([fresh], [order])) == ["11T11:30:33 tilt 3.80"]
}

test "a kept shot stays on its camera" {
  found = plan([camera(), camera()], [carrying(lisbon(), "11T11:30:36", satellite: 1)])
  expect shots(found, 0).is_empty()
  expect shots(found, 1) == ["0 at 11T11:30:36"]
  expect found.changed == []
}

test "an order whose camera is gone is booked as though it carried nothing" {
  order =
    carrying(lisbon(), "11T11:30:36", satellite: each(1, -1, Int.max_value(), Int.min_value()))
  found = plan([camera()], [order, sintra(), svalbard()])
  expect outcomes(found) == ["07T11:57:50 tilt 39.77", "07T11:57:43 tilt 38.75", "no chance"]
  expect found.changed == [0]
  expect plan([], [order]) == Plan { outcomes: [:no_chance], bookings: [], changed: [0] }
}

// Expects the last order to be booked as though it carried nothing, and to be the one that's
// changed.
fn expect_last_is_not_kept(cameras: [Camera], orders: [Order]) {
  var bare = copy orders
  bare[bare.size - 1].told = none
  expect plan(cameras, orders) == Plan { ..plan(cameras, bare), changed: [orders.size - 1] }
}

test "a shot isn't kept if it's now too steep, too dark or hidden" {
  steep = carrying(lisbon(), "07T11:57:50")
  expect_last_is_not_kept([camera(max_tilt: 39.0)], [steep])
  expect_last_is_not_kept([camera()], [Order { ..steep, limits: Limits(39.0, 15.0) }])
  expect_last_is_not_kept([camera()], [Order { ..steep, limits: Limits(40.0, 30.0) }])

  // Half a lap on, Lisbon is nearly straight down, through the Earth.
  expect_last_is_not_kept([camera(mean_anomaly: 180.0)], [carrying(lisbon(), "11T11:30:36")])
}

test "a shot is only kept from its span's first second to its last" {
  order = Order { ..lisbon(), span: Span(at("11T11:30:29.5"), at("11T11:30:50")) }
  expect shots(plan([camera()], [carrying(order, "11T11:30:30")])) == ["0 at 11T11:30:30"]
  expect shots(plan([camera()], [carrying(order, "11T11:30:49.9")])) == ["0 at 11T11:30:49"]
  expect_last_is_not_kept([camera()], [carrying(order, each("11T11:30:29.9", "11T11:30:50"))])
}

test "a shot at either end of time is outside the span" {
  second = Moment.checked_from_micros(each(-(1 << 59), 1 << 59)) else panic("not a moment")
  expect_last_is_not_kept([camera()], [Order { ..lisbon(), told: Slot { satellite: 0, second } }])
}

test "a shot isn't kept if the camera has no time to turn to it, or no room to store it" {
  first = carrying(lisbon(), "07T11:57:50")
  second = carrying(sintra(), "07T11:57:43")
  expect_last_is_not_kept([camera(turn_rate: 1.0)], [first, second])
  expect_last_is_not_kept([camera(shots_per_day: 1)], [first, second])
  expect_last_is_not_kept([camera(shots_per_day: 0)], [first])
  expect_last_is_not_kept([camera()], [first, first])
}

test "a carried shot gives way to an order of higher priority" {
  urgent = Order { ..sintra(), priority: 2 }
  found = plan([camera()], [carrying(lisbon(), "07T11:57:50"), urgent])
  expect outcomes(found) == ["07T11:57:43 tilt 39.87", "07T11:57:50 tilt 38.65"]
  expect found.changed == [0]

  // It doesn't hold a place in the store either.
  small = plan([camera(shots_per_day: 1)], [carrying(lisbon(), "07T11:57:40"), urgent])
  expect shots(small) == ["1 at 07T11:57:50", "0 at 10T11:13:23"]
}

test "a carried shot holds against a newcomer whose span ends sooner, unless that's more urgent" {
  told = carrying(lisbon(), "11T11:30:36")
  newcomer = Order { ..sintra(), span: Span(at("11T00:00:00"), at("12T00:00:00")) }
  found = plan([camera()], [told, newcomer])
  expect outcomes(found) == ["11T11:30:36 tilt 3.69", "11T11:30:28 tilt 7.27"]
  expect found.changed == []

  urgent = plan([camera()], [told, Order { ..newcomer, priority: 2 }])
  expect shots(urgent) == ["0 at 07T11:57:50", "1 at 11T11:30:35"]
  expect urgent.changed == [0]
}

test "an order that loses its shot doesn't take another's of the same priority" {
  found = plan([camera()], [carrying(lisbon(), "07T00:00:00"), carrying(sintra(), "07T11:57:50")])
  expect shots(found) == ["0 at 07T11:57:43", "1 at 07T11:57:50"]
  expect found.changed == [0]
}

test "of two carried shots that clash, the one whose span ends sooner is kept" {
  sooner = Order { ..sintra(), span: Span(at("07T00:00:00"), at("13T00:00:00")) }
  orders = [lisbon(), sooner].map(order => carrying(order, "07T11:57:50"))
  expect plan([camera()], orders).changed == [0]
}

test "a higher order only moves a carried shot that's in its way" {
  found = plan([camera()], [carrying(lisbon(), "07T11:57:58"), Order { ..sintra(), priority: 2 }])
  expect shots(found) == ["1 at 07T11:57:50", "0 at 07T11:57:58"]
  expect found.changed == []
}

test "the same second on another camera is a change" {
  found = plan([camera()], [carrying(lisbon(), "07T11:57:50", satellite: 1)])
  expect shots(found) == ["0 at 07T11:57:50"]
  expect found.changed == [0]
}

test "the changed orders are listed by their places, whatever their ranks and outcomes" {
  hurried = Order { ..lisbon(), span: Span(at("11T11:30:00"), at("11T11:30:03")) }
  orders = [
    carrying(hurried, "11T11:30:00"),
    Order { ..carrying(hurried, "11T11:30:01"), priority: 3 },
    porto(),
    Order { ..carrying(sintra(), "07T00:00:00"), priority: 2 },
  ]

  found = plan([camera()], orders)
  expect found.outcomes[0] == :crowded_out
  expect found.changed == [0, 3]
}

test "an order that loses its shot isn't moved into the past" {
  urgent = Order { ..lisbon(), priority: 2, span: Span(at("09T00:00:00"), at("14T00:00:00")) }
  orders = [carrying(sintra(), "10T11:13:22"), urgent]
  found = plan([camera(shots_per_day: 1)], orders, start: at("09T00:00:00"))
  expect outcomes(found) == ["11T11:30:35 tilt 5.72", "10T11:13:23 tilt 32.74"]
  expect found.changed == [0]
}

test "a shot is kept at the plan's start, but not before it" {
  orders = [carrying(lisbon(), "07T11:57:50")]
  on_time = plan([camera()], orders, start: at("07T11:57:50"))
  expect shots(on_time) == ["0 at 07T11:57:50"] and on_time.changed == []

  late = plan([camera()], orders, start: at("07T11:57:50.1"))
  expect shots(late) == ["0 at 07T11:57:51"] and late.changed == [0]

  expect plan([camera()], orders, start: at("15T00:00:00"))
    == Plan { outcomes: [:no_chance], bookings: [[]], changed: [0] }
}

test "a plan may start at either end of time" {
  first = Moment.checked_from_micros(-(1 << 59)) else panic("not a moment")
  last = Moment.checked_from_micros(1 << 59) else panic("not a moment")
  expect plan([camera()], [lisbon()], start: first) == plan([camera()], [lisbon()])
  expect outcomes(plan([camera()], [lisbon()], start: last)) == ["no chance"]
}

fn taken_at(when: Str, site: Target = lisbon().site, satellite: Int = 0) -> Taken {
  Taken { satellite, site, second: at(when) }
}

fn illinois() -> Order { order_for(38.7, -88.0) }

test "a store that's full of taken shots isn't booked again that day" {
  (cameras, noon) = ([camera(shots_per_day: 1)], at("07T12:00:00"))
  found = plan(cameras, [illinois()], noon, List.filled(each(1, 2), taken_at("07T11:57:50")))
  expect outcomes(found) == ["08T17:06:48 tilt 32.29"]
  expect shots(found) == ["0 at 08T17:06:48"]
  expect turns(found) == ["0.00"]
  expect shots(plan(cameras, [illinois()], noon)) == ["0 at 07T16:49:38"]
}

test "a taken shot that's given twice fills two places in the store" {
  (cameras, shot) = ([camera(shots_per_day: 2)], taken_at("07T11:57:50"))
  expect shots(plan(cameras, [illinois()], taken: [shot])) == ["0 at 07T16:49:38"]
  expect shots(plan(cameras, [illinois()], taken: [shot, shot])) == ["0 at 08T17:06:48"]
}

test "a camera needs its time to turn from a taken shot" {
  start = at("07T11:57:47")
  found = plan([camera()], [sintra()], start, [taken_at("07T11:57:46.9")])
  expect outcomes(found) == ["07T11:57:53 tilt 38.68"]
  expect turns(found) == ["0.00"]
  expect shots(plan([camera()], [sintra()], start)) == ["0 at 07T11:57:50"]
}

test "it needs that time from each taken shot, and not just the last" {
  far = taken_at("07T11:57:30", illinois().site)
  alone = plan([camera()], [sintra()], taken: [far])
  expect alone != plan([camera()], [sintra()])
  expect plan([camera()], [sintra()], taken: [taken_at("07T11:57:31"), far]) == alone
}

test "a carried shot isn't kept if a taken shot is in its way, even one after the start" {
  orders = [carrying(sintra(), "07T11:57:50")]
  expect plan([camera()], orders, at("07T00:00:00"), [taken_at("07T11:57:52")]).changed == [0]
  expect plan([camera(shots_per_day: 1)], orders, taken: [taken_at("07T23:59:59.9")]).changed == [0]
}

test "the README's plan from part-way through a day keeps one shot and adds another" {
  orders = [carrying(lisbon(), "07T11:57:50"), svalbard(), sintra()]
  found = plan([camera()], orders, at("07T11:57:45"), [taken_at("07T11:57:43", sintra().site)])
  expect shots(found) == ["0 at 07T11:57:50", "2 at 07T11:57:58"]
}

test "a taken shot on a camera that's gone, or at either end of time, is in nobody's way" {
  end = Moment.checked_from_micros(each(-(1 << 59), 1 << 59)) else panic("not a moment")
  gone = taken_at("07T11:57:50", satellite: each(-1, 1, Int.max_value(), Int.min_value()))
  taken = [gone, Taken { ..gone, satellite: 0, second: end }]
  expect plan([camera(shots_per_day: 1)], [lisbon()], taken: taken) == plan([camera()], [lisbon()])
}

test "a window that opens while the store is full for weeks is used once there's room" {
  taken = List.filled_by(20, i => Taken {
    ..taken_at("07T12:00:00"),
    second: at("07T12:00:00") + 24h * i,
  })

  order = Order { ..lisbon(), span: Span(at("07T00:00:00"), at("28T00:00:00")) }

  found = plan([high_camera(1)], [Order { ..order, limits: Limits(40.0, -90.0) }], taken: taken)
  expect shots(found)[0].starts_with("0 at 27T")
}

test "spans that end within one second tie, so the first in the list goes first" {
  first = Order { ..lisbon(), span: Span(at("07T00:00:00"), at("13T00:00:00.9")) }
  tied = Order { ..sintra(), span: Span(at("07T00:00:00"), at("13T00:00:00.1")) }
  expect shots(plan([camera()], [first, tied])) == ["1 at 07T11:57:43", "0 at 07T11:57:50"]

  sooner = Order { ..sintra(), span: Span(at("07T00:00:00"), at("13T00:00:00")) }
  expect shots(plan([camera()], [first, sooner])) == ["0 at 07T11:57:43", "1 at 07T11:57:50"]
}

test "a higher order that loses its shot may take a lower one's" {
  urgent = Order { ..carrying(lisbon(), "07T03:00:00"), priority: 2 }
  found = plan([camera()], [carrying(sintra(), "07T11:57:50"), urgent])
  expect shots(found) == ["0 at 07T11:57:43", "1 at 07T11:57:50"]
  expect found.changed == [0, 1]
}

test "a taken shot fills only its own camera, even if it's out of sight" {
  taken = [taken_at("07T03:00:00", svalbard().site)]
  found = plan(List.filled(2, camera(shots_per_day: 1)), [lisbon(), sintra()], taken: taken)
  expect shots(found, 0) == ["1 at 10T11:13:22"]
  expect shots(found, 1) == ["0 at 07T11:57:50"]
}

test "the start decides whether an order is crowded out or has no chance" {
  (cameras, taken) = ([camera(shots_per_day: 1)], [taken_at("07T03:00:00", svalbard().site)])
  orders = [Order { ..lisbon(), span: Span(at("07T00:00:00"), at("08T00:00:00")) }]
  expect plan(cameras, orders, at("07T11:00:00"), taken).outcomes == [:crowded_out]
  expect plan(cameras, orders, at("07T12:00:00"), taken).outcomes == [:no_chance]
}

test "yesterday's shot needs its time to turn from, but no room in today's store" {
  (cameras, orders) = ([camera(shots_per_day: 1)], [order_for(13.0, 159.0)])
  (start, site) = (at("10T00:00:00"), Target(14.0, 162.0))
  expect shots(plan(cameras, orders, start)) == ["0 at 10T00:00:05"]

  turning = plan(cameras, orders, start, [taken_at("09T23:59:58", site)])
  expect outcomes(turning) == ["10T00:00:16 tilt 8.10"]
  expect turns(turning) == ["0.00"]

  full = plan(cameras, orders, start, [taken_at("10T00:00:00", site)])
  expect shots(full) == ["0 at 11T00:17:15"]
}

test "the README's search gives Lisbon four windows" {
  Order { site, limits, span, .. } = lisbon()
  found = schedules([camera().orbit], [site], limits, span)[0]
  expect found.windows.map(
    it => "{short(it.start)} {short(it.end)} {short(it.best)} {it.view.tilt.to_fixed(2)}"
  )
    == [
      "07T11:57:40 07T11:58:01 07T11:57:50 39.77",
      "10T11:12:32 10T11:14:15 10T11:13:23 32.74",
      "11T11:29:18 11T11:31:55 11T11:30:36 3.69",
      "12T11:46:44 12T11:48:49 12T11:47:46 27.24",
    ]

  expect found.longest_wait == Span(at("07T11:58:01"), at("10T11:12:32"))
}
