// The terms of the claims on `plan`.

part of plan

internal spec fn Shot.day(self) -> Int { utc_day(@second.seconds()) }

// Whether the shot's view is true, and the order, the camera and the plan's start all allow it.
pub spec fn Shot.serves(self, order: Order, camera: Camera, start: Moment?) -> Bool {
  order.span.start <= @second < order.span.end
    and (start else @second) <= @second
    and @second.micros() % 1_000_000 == 0
    and is_view(@view, camera.orbit, order.site, @second.seconds())
    and is_allowed(@view, order.limits)
    and @view.tilt <= camera.max_tilt
}

// When and where the camera points for a shot of this site, or none if it has no line of sight.
internal spec fn aim_at(site: Target, second: Moment, camera: Camera) -> Aim? {
  if LineOfSight(camera.orbit, site, second.seconds()) returns _ {
    Aim { second: second.seconds(), sight: LineOfSight(camera.orbit, site, second.seconds()) }
  } else {
    none
  }
}

internal spec fn Booking.aim(self, camera: Camera, orders: [Order]) -> Aim? {
  if @order < orders.size { aim_at(orders[@order].site, @shot.second, camera) } else { none }
}

// Whether the shots are in time order, with time to turn and settle between any two.
pub spec fn leave_time(bookings: [Booking], camera: Camera, orders: [Order]) -> Bool {
  every j in 0..bookings.size {
    every i in 0..j {
      bookings[i].shot.second < bookings[j].shot.second
        and bookings[i].aim(camera, orders) is some(a)
        and bookings[j].aim(camera, orders) is some(b)
        and camera.has_time(a, b)
    }
  }
}

// Whether the camera has that time between each booking and each shot that it has taken.
pub spec fn are_clear_of(
  bookings: [Booking],
  taken: [Taken],
  satellite: Int,
  camera: Camera,
  orders: [Order],
) -> Bool {
  every booking in bookings {
    every shot in taken {
      if shot.satellite == satellite {
        booking.aim(camera, orders) is some(booked)
          and aim_at(shot.site, shot.second, camera) is some(aim)
          and camera.has_time_for_both(aim, booked)
      }
    }
  }
}

internal spec fn count_taken(taken: [Taken], satellite: Int, day: Int) -> Int {
  taken.count(it => it.satellite == satellite and it.day() == day)
}

// Whether no day that has a booking has more booked and taken shots than the camera stores.
pub spec fn fit_in_store(
  bookings: [Booking],
  taken: [Taken],
  satellite: Int,
  camera: Camera,
) -> Bool {
  every day: Int {
    booked = bookings.count(it => it.shot.day() == day)
    booked == 0 or booked + count_taken(taken, satellite, day) <= camera.shots_per_day
  }
}

pub spec fn have_true_turns(bookings: [Booking], camera: Camera, orders: [Order]) -> Bool {
  every i, booking in bookings {
    if i == 0 {
      booking.turn == 0.0
    } else {
      bookings[i - 1].aim(camera, orders) is some(a)
        and booking.aim(camera, orders) is some(b)
        and a.sight.turn_to(b.sight) returns _
        and identical(booking.turn, F64(a.sight.turn_to(b.sight)))
    }
  }
}

// All that's claimed of one camera's list.
internal spec fn can_be_flown(
  bookings: [Booking],
  taken: [Taken],
  satellite: Int,
  camera: Camera,
  orders: [Order],
) -> Bool {
  leave_time(bookings, camera, orders)
    and are_clear_of(bookings, taken, satellite, camera, orders)
    and fit_in_store(bookings, taken, satellite, camera)
    and have_true_turns(bookings, camera, orders)
}

// Whether the cameras' lists have each order's shot, and no others.
pub spec fn Plan.agrees(self) -> Bool {
  (every satellite, bookings in @bookings {
    every booking in bookings {
      booking.shot.satellite == satellite
        and booking.order < @outcomes.size
        and identical(@outcomes[booking.order], :shot(booking.shot))
    }
  })
    and every place, outcome in @outcomes {
      if outcome is :shot(shot) {
        shot.satellite < @bookings.size
          and any booking in @bookings[shot.satellite] { booking.order == place }
      }
    }
}

// Whether the order carried a shot, and didn't get that camera in that second.
spec fn is_changed(order: Order, outcome: Outcome) -> Bool {
  order.told is some(told)
    and not (outcome is :shot(shot)
      and shot.satellite == told.satellite
      and 0 <= told.second.micros() - shot.second.micros() < 1_000_000)
}

// Whether these are the positions of just the changed orders, each once and lowest first.
pub spec fn are_the_changed(places: [Size], orders: [Order], outcomes: [Outcome]) -> Bool {
  outcomes.size == orders.size
    and (every j in 0..places.size {
      every i in 0..j { places[i] < places[j] }
    })
    and (every place in places {
      place < orders.size and is_changed(orders[place], outcomes[place])
    })
    and every place, order in orders {
      if is_changed(order, outcomes[place]) { places.has(place) }
    }
}

internal spec fn are_served(
  outcomes: [Outcome],
  cameras: [Camera],
  orders: [Order],
  start: Moment?,
) -> Bool {
  outcomes.size == orders.size and every place, outcome in outcomes {
    if outcome is :shot(shot) {
      shot.satellite < cameras.size and shot.serves(orders[place], cameras[shot.satellite], start)
    }
  }
}

pub spec fn Plan.is_sound(
  self,
  cameras: [Camera],
  orders: [Order],
  start: Moment?,
  taken: [Taken],
) -> Bool {
  are_served(@outcomes, cameras, orders, start)
    and @agrees()
    and are_the_changed(@changed, orders, @outcomes)
    and @bookings.size == cameras.size
    and every i, bookings in @bookings { can_be_flown(bookings, taken, i, cameras[i], orders) }
}
