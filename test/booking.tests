// Small plans whose orders carry no shots.

import overpass { Limits, Order, Plan, Shot, Span, plan, schedules }
import ./helpers/cases { at, high_camera, outcomes, porto, shots, turns }
import ./helpers/readme { camera, lisbon, order_for, sintra, svalbard }

test "the smaller of the camera's and the order's tilt limits applies" {
  expect outcomes(plan([camera()], [lisbon()])) == ["07T11:57:50 tilt 39.77"]
  fussy = Order { ..lisbon(), limits: Limits(35.0, 15.0) }
  expect outcomes(plan([camera()], [fussy])) == ["10T11:13:23 tilt 32.74"]
  expect outcomes(plan([camera(max_tilt: 30.0)], [lisbon()])) == ["11T11:30:36 tilt 3.69"]
}

test "of two neighbors with the same best moment, the first in the list gets it" {
  found = plan([camera()], [lisbon(), sintra()])
  expect outcomes(found) == ["07T11:57:50 tilt 39.77", "07T11:57:43 tilt 38.75"]
  expect shots(found) == ["1 at 07T11:57:43", "0 at 07T11:57:50"]
  expect turns(found) == ["0.00", "3.71"]
}

test "a higher priority goes first, and then an earlier end" {
  sooner = Span(at("07T00:00:00"), at("13T00:00:00"))
  found = plan(
    [camera()],
    each(
      [lisbon(), Order { ..sintra(), priority: 2 }],
      [lisbon(), Order { ..sintra(), span: sooner }],
      [Order { ..lisbon(), span: sooner }, Order { ..sintra(), priority: 2 }],
      [
        Order { ..lisbon(), priority: Int.min_value() },
        Order { ..sintra(), priority: Int.max_value() },
      ],
    ),
  )

  expect outcomes(found) == ["07T11:57:43 tilt 39.87", "07T11:57:50 tilt 38.65"]
  expect turns(found) == ["0.00", "3.95"]
}

test "a slower camera takes a later shot, or none" {
  span = Span(at("11T00:00:00"), at("12T00:00:00"))
  orders = [lisbon(), porto(), order_for(37.02, -7.93)].map(order => Order { ..order, span })
  quick = plan([camera()], orders)
  expect shots(quick) == ["1 at 11T11:29:56", "0 at 11T11:30:36", "2 at 11T11:30:59"]
  expect turns(quick) == ["0.00", "3.14", "13.33"]

  slow = plan([camera(turn_rate: 0.5)], orders)
  expect shots(slow) == ["1 at 11T11:29:56", "0 at 11T11:30:36", "2 at 11T11:32:09"]
  expect outcomes(slow)[2] == "11T11:32:09 tilt 37.76"
  expect turns(slow) == ["0.00", "3.14", "43.94"]

  slowest = plan([camera(turn_rate: 0.1)], orders)
  expect shots(slowest) == ["1 at 11T11:29:56", "0 at 11T11:30:36"]
  expect slowest.outcomes[2] == :crowded_out
}

test "a full store puts an order off to another day" {
  found = plan([camera(shots_per_day: 1)], [lisbon(), sintra(), porto()])
  expect shots(found) == ["0 at 07T11:57:50", "1 at 10T11:13:22", "2 at 11T11:29:56"]
  expect outcomes(plan([camera(shots_per_day: 0)], [lisbon()])) == ["crowded out"]
}

test "an order with no shot is told why" {
  hurried = Order { ..lisbon(), span: Span(at("11T11:30:00"), at("11T11:30:03")) }
  orders = [hurried, hurried, svalbard()]
  expect outcomes(plan([camera()], orders))
    == ["11T11:30:02 tilt 20.64", "crowded out", "no chance"]
  expect outcomes(plan([], orders)) == ["no chance", "no chance", "no chance"]
}

test "a second camera is only used when the first has no room" {
  roomy = plan([camera(), camera()], [lisbon(), lisbon()])
  expect shots(roomy, 0) == ["1 at 07T11:57:43", "0 at 07T11:57:50"]
  expect roomy.bookings[1].is_empty()

  small = camera(shots_per_day: 1)
  tight = plan([small, small], [lisbon(), lisbon(), lisbon()])
  expect shots(tight, 0) == ["0 at 07T11:57:50", "2 at 10T11:13:23"]
  expect shots(tight, 1) == ["1 at 07T11:57:50"]
}

test "either list may be empty, and so may a span" {
  expect plan([], []) == Plan { outcomes: [], bookings: [] }
  expect plan([camera()], []) == Plan { outcomes: [], bookings: [[]] }
  span = Span(at("11T11:30:36"), at("11T11:30:36"))
  expect outcomes(plan([camera()], [Order { ..lisbon(), span }])) == ["no chance"]
}

test "a window that lasts for days comes first, even when only its later days are free" {
  order = Order {
    ..lisbon(),
    limits: Limits(40.0, -90.0),
    span: Span(at("07T00:00:00"), at("10T00:00:00")),
  }

  found = plan([camera(), high_camera(shots_per_day: 1)], List.filled(4, order))
  expect found.bookings[1].map(
    booking => (booking.shot.second - order.span.start).seconds() / 86_400
  ) == [0, 1, 2]
  expect found.bookings[0].map(booking => Int(booking.order)) == [3]

  window = schedules([high_camera(1).orbit], [order.site], order.limits, order.span)[0].windows[0]
  expect found.outcomes[0] == :shot(Shot { satellite: 1, second: window.best, view: window.view })
}

test "an order with no real deadline is served as soon as it can be" {
  order = Order { ..lisbon(), span: Span(at("07T00:00:00"), Moment.from_seconds(576_460_752_303)) }
  expect outcomes(plan([camera()], [order])) == ["07T11:57:50 tilt 39.77"]
  expect outcomes(plan([], [order])) == ["no chance"]
  expect outcomes(plan([camera(shots_per_day: 0)], [order])) == ["crowded out"]
}

test "one plan can have orders at both ends of time" {
  (first, last) = (Moment.from_seconds(-576_460_752_303), Moment.from_seconds(576_460_752_303))
  orders = [Span(first, first + 72h), Span(last - 72h, last)].map(span => Order {
    ..lisbon(),
    limits: Limits(45.0, -90.0),
    span,
  })

  for i, outcome in plan([camera()], orders).outcomes {
    Order { site, limits, span, .. } = orders[i]
    window = schedules([camera().orbit], [site], limits, span)[0].windows[0]
    expect outcome == :shot(Shot { satellite: 0, second: window.best, view: window.view })
  }

  expect outcomes(plan([camera(shots_per_day: 0)], orders)) == ["crowded out", "crowded out"]
}

test "a lone order gets a long window's best moment, wherever in it that is" {
  start = at("07T00:00:00") + 3h * each(0..8)
  Order { site, .. } = lisbon()
  (limits, span) = (Limits(40.0, -90.0), Span(start, start + 30h))
  window = schedules([high_camera(1).orbit], [site], limits, span)[0].windows[0]
  expect plan([high_camera(1)], [Order { site, limits, span, priority: 1 }]).outcomes
    == [:shot(Shot { satellite: 0, second: window.best, view: window.view })]
}

test "spans that end within one second tie, so the first in the list goes first" {
  first = Order { ..lisbon(), span: Span(at("07T00:00:00"), at("13T00:00:00.9")) }
  tied = Order { ..sintra(), span: Span(at("07T00:00:00"), at("13T00:00:00.1")) }
  expect shots(plan([camera()], [first, tied])) == ["1 at 07T11:57:43", "0 at 07T11:57:50"]

  sooner = Order { ..sintra(), span: Span(at("07T00:00:00"), at("13T00:00:00")) }
  expect shots(plan([camera()], [first, sooner])) == ["0 at 07T11:57:43", "1 at 07T11:57:50"]
}
