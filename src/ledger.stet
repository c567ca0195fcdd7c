// A plan that's being made. The planner only proposes shots, and each is checked here before it's
// booked.

part terms/ledger

import ./aim { Aim, is_sight }
import ./camera { Camera }
import ./diary { Diary, Entry }
import ./history { Taken }
import ./order { Order }
import ./plan {
  Booking, Outcome, Plan, Shot, aim_at, are_served, are_the_changed, can_be_flown, leave_time,
}
import ./view { View, view_at }

// An order has no chance until it's booked or crowded out.
pub type Ledger {
  pub readonly cameras: [Camera],
  pub readonly orders: [Order],
  pub readonly start: Moment?,
  pub readonly taken: [Taken],
  pub readonly diaries: List<Diary>,
  outcomes: List<Outcome>,
}
  claim are_served(@outcomes, @cameras, @orders, @start)
  claim @diaries.size == @cameras.size
  claim every satellite, diary in @diaries { identical(diary.camera, @cameras[satellite]) }
  claim every satellite, diary in @diaries {
    diary.history.has_all(@taken.filter(shot => shot.satellite == satellite), diary.camera)
  }

  claim every satellite, diary in @diaries {
    every entry: Entry {
      if diary.has(entry) {
        entry.order < @orders.size
          and is_sight(
            entry.aim.sight,
            diary.camera.orbit,
            @orders[entry.order].site,
            entry.aim.second,
          )
          and @outcomes[entry.order] is :shot(shot)
          and shot.satellite == satellite
          and shot.second.seconds() == entry.aim.second
      }
    }
  }

  claim every place, outcome in @outcomes {
    if outcome is :shot(shot) {
      shot.satellite < @diaries.size
        and any entry: Entry { @diaries[shot.satellite].has(entry) and entry.order == place }
    }
  }

pub fn Ledger.new(cameras: [Camera], orders: [Order], start: Moment?, taken: [Taken]) -> Ledger {
  by_camera = taken.group_by(shot => shot.satellite)
  diaries = List.filled_by(cameras.size, i => Diary(cameras[i], by_camera.get(i) else []))
  Ledger {
    cameras,
    orders,
    start,
    taken,
    diaries,
    outcomes: List.filled(orders.size, Outcome.no_chance),
  }
}

pub fn Ledger.has_shot(self, place: Size) -> Bool { @outcomes[place] is :shot(_) }

// Books the shot that the order carries, if it has one and that breaks no rule.
pub fn Ledger.keep_told_shot(edit self, place: Size) {
  told = @orders[place].told else return
  camera = @cameras.get(told.satellite) else return
  (site, second) = (@orders[place].site, told.second.seconds())
  can_keep = @allows(@orders[place], camera, second, view_at(camera.orbit, site, second))
    and @diaries[told.satellite].has_room_for(Aim(camera.orbit, site, second))

  if can_keep { @book(place, told.satellite, second) }
}

// Whether the order, the camera and the plan's start allow a shot at this second, with this view.
fn Ledger.allows(self, order: Order, camera: Camera, second: Int, view: View) -> Bool {
  earliest = max(order.span.start, @start else order.span.start)
  earliest.micros() <= second * 1_000_000 < order.span.end.micros()
    and order.limits.allow(view)
    and view.tilt <= camera.max_tilt
}

// Panics if the shot would break a rule, since only a bug in the planner could cause that.
pub fn Ledger.book(edit self, place: Size, satellite: Size, second: Int) {
  require @outcomes.get(place) is some(:no_chance)

  (orbit, site) = (@cameras[satellite].orbit, @orders[place].site)
  view = view_at(orbit, site, second)
  if not @allows(@orders[place], @cameras[satellite], second, view) {
    panic("the planner proposed a shot that isn't allowed")
  }

  @diaries[satellite].book(Entry { order: place, aim: Aim(orbit, site, second) })
  @outcomes[place] = :shot(Shot { satellite, second: Moment.from_seconds(second), view })
}

pub fn Ledger.crowd_out(edit self, place: Size) {
  require @outcomes.get(place) is some(:no_chance)

  @outcomes[place] = :crowded_out
}

pub fn Ledger.plan(self) -> Plan {
  claim result.is_sound(@cameras, @orders, @start, @taken)

  bookings = List.filled_by(@diaries.size, i => @bookings_of(i))
  Plan { outcomes: @outcomes, bookings, changed: @changed_places() }
}

fn Ledger.changed_places(self) -> List<Size> {
  claim are_the_changed(result, @orders, @outcomes)

  var places = List<Size>()
  for place, order in @orders {
    told = order.told else continue
    is_kept = @outcomes[place] is :shot(shot)
      and shot.satellite == told.satellite
      and shot.second.seconds() == told.second.seconds()

    if not is_kept { places.push(place) }
  }

  places
}

fn Ledger.bookings_of(self, satellite: Size) -> List<Booking> {
  require satellite < @diaries.size

  claim @has_shots_of(satellite, result)
  claim can_be_flown(result, @taken, satellite, @cameras[satellite], @orders)

  entries = @diaries[satellite].entries()
  bookings = List.filled_by(entries.size, i => @booking_for(entries, i))
  proof keeps_diary_rules(self, satellite, entries, bookings)
  bookings
}

// Takes one camera's entries, in time order.
fn Ledger.booking_for(self, entries: [Entry], i: Size) -> Booking {
  claim @is_booking_for(result, entries, i)

  entry = entries[i]
  :shot(shot) = @outcomes[entry.order] else panic("a booked order has no shot")
  turn = if i == 0 { 0.0 } else { entries[i - 1].aim.sight.turn_to(entry.aim.sight) }
  Booking { order: entry.order, shot, turn }
}
