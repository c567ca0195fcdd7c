// What a plan says. The planner only proposes shots, and each is checked here before it's booked.

import ./aim { Aim, LineOfSight, is_sight }
import ./camera { Camera }
import ./diary { Diary, Entry }
import ./history { Taken }
import ./order { Order, Slot }
import ./schedule { is_allowed }
import ./span { utc_day }
import ./target { Target }
import ./view { View, is_view, view_at }

pub data Shot {
  satellite: Size,  // This is a position in the list of cameras.
  second: Moment,
  view: View,
}

// An order has no chance if it has no windows, and is crowded out if none has a free second.
pub type Outcome = shot(Shot) | no_chance | crowded_out

// What an order carries into the next plan, to keep this outcome's shot.
pub fn Outcome.slot(self) -> Slot? {
  :shot(shot) = self else return none
  Slot { satellite: shot.satellite, second: shot.second }
}

pub data Booking {
  order: Size,  // This is a position in the list of orders.
  shot: Shot,
  turn: F64,  // This is in degrees from the camera's shot before, or 0 for its first.
}

pub data Plan {
  outcomes: List<Outcome>,        // There's one for each order.
  bookings: List<List<Booking>>,  // There's a list for each camera, in time order.
  // The positions of the orders that carried a shot and didn't get it, lowest first.
  changed: List<Size> = [],
}

spec fn Shot.day(self) -> Int { utc_day(@second.seconds()) }

// Whether the shot's view is true, and the order, the camera and the plan's start all allow it.
pub spec fn Shot.serves(self, order: Order, camera: Camera, start: Moment?) -> Bool {
  order.span.start <= @second < order.span.end
    and (start else @second) <= @second
    and @second.micros() % 1_000_000 == 0
    and is_view(@view, camera.orbit, order.site, @second.seconds())
    and is_allowed(@view, order.limits)
    and @view.tilt <= camera.max_tilt
}

// When and where the camera points for a shot of this site, or none if it has no line of sight.
spec fn aim_at(site: Target, second: Moment, camera: Camera) -> Aim? {
  if LineOfSight(camera.orbit, site, second.seconds()) returns _ {
    Aim { second: second.seconds(), sight: LineOfSight(camera.orbit, site, second.seconds()) }
  } else {
    none
  }
}

spec fn Booking.aim(self, camera: Camera, orders: [Order]) -> Aim? {
  if @order < orders.size { aim_at(orders[@order].site, @shot.second, camera) } else { none }
}

// Whether the shots are in time order, with time to turn and settle between any two.
pub spec fn leave_time(bookings: [Booking], camera: Camera, orders: [Order]) -> Bool {
  every j in 0..bookings.size {
    every i in 0..j {
      bookings[i].shot.second < bookings[j].shot.second
        and bookings[i].aim(camera, orders) is some(a)
        and bookings[j].aim(camera, orders) is some(b)
        and camera.has_time(a, b)
    }
  }
}

pub spec fn fit_in_store(bookings: [Booking], camera: Camera) -> Bool {
  every day: Int {
    bookings.count(it => it.shot.day() == day) <= camera.shots_per_day
  }
}

spec fn count_taken(taken: [Taken], satellite: Int, day: Int) -> Int {
  taken.count(it => it.satellite == satellite and it.day() == day)
}

// Whether each booking is clear of every shot that its camera has taken, and no day that has a
// booking has more of the two together than the camera stores.
pub spec fn work_around(
  bookings: [Booking],
  taken: [Taken],
  satellite: Int,
  camera: Camera,
  orders: [Order],
) -> Bool {
  (every booking in bookings {
    every shot in taken {
      if shot.satellite == satellite {
        booking.aim(camera, orders) is some(booked)
          and aim_at(shot.site, shot.second, camera) is some(aim)
          and camera.has_time_for_both(aim, booked)
      }
    }
  })
    and every day: Int {
      booked = bookings.count(it => it.shot.day() == day)
      booked == 0 or booked + count_taken(taken, satellite, day) <= camera.shots_per_day
    }
}

pub spec fn have_true_turns(bookings: [Booking], camera: Camera, orders: [Order]) -> Bool {
  every i, booking in bookings {
    if i == 0 {
      booking.turn == 0.0
    } else {
      bookings[i - 1].aim(camera, orders) is some(a)
        and booking.aim(camera, orders) is some(b)
        and a.sight.turn_to(b.sight) returns _
        and identical(booking.turn, F64(a.sight.turn_to(b.sight)))
    }
  }
}

// Whether the cameras' lists have each order's shot, and no others.
pub spec fn Plan.agrees(self) -> Bool {
  (every satellite, bookings in @bookings {
    every booking in bookings {
      booking.shot.satellite == satellite
        and booking.order < @outcomes.size
        and identical(@outcomes[booking.order], :shot(booking.shot))
    }
  })
    and every place, outcome in @outcomes {
      if outcome is :shot(shot) {
        shot.satellite < @bookings.size
          and any booking in @bookings[shot.satellite] { booking.order == place }
      }
    }
}

// Whether the order carried a shot, and didn't get that camera in that second.
spec fn is_changed(order: Order, outcome: Outcome) -> Bool {
  order.told is some(told)
    and not (outcome is :shot(shot)
      and shot.satellite == told.satellite
      and 0 <= told.second.micros() - shot.second.micros() < 1_000_000)
}

// Whether these are the positions of just the changed orders, each once and lowest first.
pub spec fn are_the_changed(places: [Size], orders: [Order], outcomes: [Outcome]) -> Bool {
  outcomes.size == orders.size
    and (every j in 0..places.size {
      every i in 0..j { places[i] < places[j] }
    })
    and (every place in places {
      place < orders.size and is_changed(orders[place], outcomes[place])
    })
    and every place, order in orders {
      if is_changed(order, outcomes[place]) { places.has(place) }
    }
}

spec fn are_served(
  outcomes: [Outcome],
  cameras: [Camera],
  orders: [Order],
  start: Moment?,
) -> Bool {
  outcomes.size == orders.size and every place, outcome in outcomes {
    if outcome is :shot(shot) {
      shot.satellite < cameras.size and shot.serves(orders[place], cameras[shot.satellite], start)
    }
  }
}

pub spec fn Plan.is_sound(
  self,
  cameras: [Camera],
  orders: [Order],
  start: Moment?,
  taken: [Taken],
) -> Bool {
  are_served(@outcomes, cameras, orders, start)
    and @agrees()
    and are_the_changed(@changed, orders, @outcomes)
    and @bookings.size == cameras.size
    and every i, bookings in @bookings {
      leave_time(bookings, cameras[i], orders)
        and fit_in_store(bookings, cameras[i])
        and work_around(bookings, taken, i, cameras[i], orders)
        and have_true_turns(bookings, cameras[i], orders)
    }
}

// A plan that's being made. An order has no chance until it's booked or crowded out.
pub type Ledger {
  pub readonly cameras: [Camera],
  pub readonly orders: [Order],
  pub readonly start: Moment?,
  pub readonly taken: [Taken],
  pub readonly diaries: List<Diary>,
  outcomes: List<Outcome>,
}
  claim are_served(@outcomes, @cameras, @orders, @start)
  claim @diaries.size == @cameras.size
  claim every satellite, diary in @diaries { identical(diary.camera, @cameras[satellite]) }
  claim every satellite, diary in @diaries {
    diary.history.has_all(@taken.filter(shot => shot.satellite == satellite), diary.camera)
  }

  claim every satellite, diary in @diaries {
    every entry: Entry {
      if diary.has(entry) {
        entry.order < @orders.size
          and is_sight(
            entry.aim.sight,
            diary.camera.orbit,
            @orders[entry.order].site,
            entry.aim.second,
          )
          and @outcomes[entry.order] is :shot(shot)
          and shot.satellite == satellite
          and shot.second.seconds() == entry.aim.second
      }
    }
  }

  claim every place, outcome in @outcomes {
    if outcome is :shot(shot) {
      shot.satellite < @diaries.size
        and any entry: Entry { @diaries[shot.satellite].has(entry) and entry.order == place }
    }
  }

pub fn Ledger.new(cameras: [Camera], orders: [Order], start: Moment?, taken: [Taken]) -> Ledger {
  by_camera = taken.group_by(shot => shot.satellite)
  diaries = List.filled_by(cameras.size, i => Diary(cameras[i], by_camera.get(i) else []))
  Ledger {
    cameras,
    orders,
    start,
    taken,
    diaries,
    outcomes: List.filled(orders.size, Outcome.no_chance),
  }
}

pub fn Ledger.has_shot(self, place: Size) -> Bool { @outcomes[place] is :shot(_) }

// Books the shot that the order carries, if it has one and that breaks no rule.
pub fn Ledger.keep_told_shot(edit self, place: Size) {
  told = @orders[place].told else return
  camera = @cameras.get(told.satellite) else return
  (site, second) = (@orders[place].site, told.second.seconds())
  can_keep = @allows(@orders[place], camera, second, view_at(camera.orbit, site, second))
    and @diaries[told.satellite].has_room_for(Aim(camera.orbit, site, second))

  if can_keep { @book(place, told.satellite, second) }
}

// Whether the order, the camera and the plan's start allow a shot at this second, with this view.
fn Ledger.allows(self, order: Order, camera: Camera, second: Int, view: View) -> Bool {
  earliest = max(order.span.start, @start else order.span.start)
  earliest.micros() <= second * 1_000_000 < order.span.end.micros()
    and order.limits.allow(view)
    and view.tilt <= camera.max_tilt
}

// Panics if the shot would break a rule, since only a bug in the planner could cause that.
pub fn Ledger.book(edit self, place: Size, satellite: Size, second: Int) {
  require @outcomes.get(place) is some(:no_chance)

  (orbit, site) = (@cameras[satellite].orbit, @orders[place].site)
  view = view_at(orbit, site, second)
  if not @allows(@orders[place], @cameras[satellite], second, view) {
    panic("the planner proposed a shot that isn't allowed")
  }

  @diaries[satellite].book(Entry { order: place, aim: Aim(orbit, site, second) })
  @outcomes[place] = :shot(Shot { satellite, second: Moment.from_seconds(second), view })
}

pub fn Ledger.crowd_out(edit self, place: Size) {
  require @outcomes.get(place) is some(:no_chance)

  @outcomes[place] = :crowded_out
}

pub fn Ledger.plan(self) -> Plan {
  claim result.is_sound(@cameras, @orders, @start, @taken)

  bookings = List.filled_by(@diaries.size, i => @bookings_of(i))
  Plan { outcomes: @outcomes, bookings, changed: @changed_places() }
}

fn Ledger.changed_places(self) -> List<Size> {
  claim are_the_changed(result, @orders, @outcomes)

  var places = List<Size>()
  for place, order in @orders {
    told = order.told else continue
    is_kept = @outcomes[place] is :shot(shot)
      and shot.satellite == told.satellite
      and shot.second.seconds() == told.second.seconds()

    if not is_kept { places.push(place) }
  }

  places
}

fn Ledger.bookings_of(self, satellite: Size) -> List<Booking> {
  require satellite < @diaries.size

  spec camera = @cameras[satellite]
  claim every entry: Entry {
    if @diaries[satellite].has(entry) {
      any booking in result { booking.order == entry.order }
    }
  }

  claim every booking in result {
    booking.order < @orders.size
      and booking.shot.satellite == satellite
      and identical(@outcomes[booking.order], :shot(booking.shot))
  }

  claim leave_time(result, camera, @orders)
  claim fit_in_store(result, camera)
  claim work_around(result, @taken, satellite, camera, @orders)
  claim have_true_turns(result, camera, @orders)

  entries = @diaries[satellite].entries()
  var bookings = List<Booking>()
  for i, entry in entries {
    invariant bookings.size == i
    invariant every k, booking in bookings {
      booking.order == entries[k].order
        and identical(@outcomes[booking.order], :shot(booking.shot))
        and booking.shot.second.seconds() == entries[k].aim.second
        and identical(booking.aim(camera, @orders), some(entries[k].aim))
    }

    invariant every day: Int {
      bookings.count(it => it.shot.day() == day) == entries[..i].count(it => it.aim.day() == day)
    }

    invariant have_true_turns(bookings, camera, @orders)

    :shot(shot) = @outcomes[entry.order] else panic("a booked order has no shot")
    turn = if i == 0 { 0.0 } else { entries[i - 1].aim.sight.turn_to(entry.aim.sight) }
    bookings.push(Booking { order: entry.order, shot, turn })
  }

  spec history = @diaries[satellite].history
  prove every booking in bookings {
    booking.aim(camera, @orders) is some(aim) and history.is_clear_of(aim, camera)
  }

  prove every shot in @taken {
    if shot.satellite == satellite {
      any aim in history.aims { identical(aim_at(shot.site, shot.second, camera), some(aim)) }
    }
  }

  prove every day: Int { count_taken(@taken, satellite, day) == history.size_on(day) }

  bookings
}
