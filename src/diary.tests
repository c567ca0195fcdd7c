import random
import ./orbit { Elements, Orbit }
import ../test/helpers/samples { any_elements, any_site, between_or_end, site_under, target_of }

fn low_orbit() -> Orbit {
  Orbit(Elements { epoch: Moment.epoch(), semi_major_axis_km: 6995.0, inclination: 97.86 })
}

fn shot_at(second: Int) -> Aim { Aim(low_orbit(), Target(5.0, -100.0), second) }

fn Diary.add(edit self, aim: Aim) { @book(Entry { order: 0, aim }) }

test "exactly the time to turn and settle is enough, before a shot or after it" {
  (booked, shot) = (shot_at(100), shot_at(each(91, 109)))
  exact_rate = booked.sight.turn_to(shot.sight) / 4.0
  rate = each(exact_rate, exact_rate * (1.0 - 1e-14))
  var diary = Diary(Camera(low_orbit(), 45.0, rate, 5, 100))
  diary.add(booked)
  expect diary.has_room_for(shot) == (rate == exact_rate)
  runs = diary.free_runs(Target(5.0, -100.0), 0, 200)
  expect runs.any(run => run.0 <= shot.second < run.1) == (rate == exact_rate)
}

test "the store is emptied at midnight, even before 1970" {
  midnight = each(-86_400, 0, 86_400)
  var diary = Diary(Camera(low_orbit(), 45.0, 90.0, 1, 2))
  diary.add(shot_at(midnight - 100))
  diary.add(shot_at(midnight - 86_400))
  expect diary.entries().map(entry => entry.aim.second) == [midnight - 86_400, midnight - 100]
  expect not diary.has_room_for(shot_at(midnight - 1))
  expect diary.has_room_for(shot_at(midnight))
}

test "a camera needs its time across midnight too" {
  var diary = Diary(Camera(low_orbit(), 45.0, 90.0, 5, 1))
  diary.add(shot_at(-1))
  expect not diary.has_room_for(shot_at(4))
  expect diary.has_room_for(shot_at(5))
}

test "the free runs have exactly the seconds that there's room for" (seed: u64) {
  set_time_limit(120s)
  var rng = random.new(seed)
  orbit = Orbit(any_elements(edit rng, Moment.epoch()))
  rate = 0.01 + 89.0 * between_or_end(edit rng, 0.0, 1.0).powi(6)
  var taken = List<Taken>()
  for _ in 0..each(0, 6) {
    second = Moment.from_seconds(rng.between(-300, 300) << rng.below(4))
    taken.push(Taken { satellite: 0, site: target_of(any_site(edit rng)), second })
  }

  store = rng.below(10 + taken.size)
  var diary = Diary(Camera(orbit, 90.0, rate, rng.between(1, 30), store), taken)
  for _ in 0..12 {
    site = target_of(site_under(edit rng, orbit.position_at(rng.between(-300, 300))))
    shots = List.filled_by(600, i => Aim(orbit, site, i - 300))
    free = shots.filter(shot => diary.has_room_for(shot))
    runs = diary.free_runs(site, -300, 300)
    expect runs.flat_map(run => List.filled_by(run.1 - run.0, i => run.0 + i))
      == free.map(shot => shot.second)
    if rng.choice(free) is some(shot) { diary.add(shot) }
  }
}

test "the first day with room is the first that's not full, of taken shots or booked ones" (
  taken_days: List<u8>,
  booked_days: List<u8>,
) {
  moment = Moment.epoch() - 24h * 5
  taken = taken_days.map(day => Taken {
    satellite: 0,
    site: Target(5.0, -100.0),
    second: moment + 24h * (day % 10),
  })

  var diary = Diary(Camera(low_orbit(), 45.0, 90.0, 1, each(1, 2)), taken)
  for i, day in booked_days {
    shot = shot_at(moment.seconds() + Int(day % 10) * day_seconds + 10 * (i + 1))
    if diary.has_room_for(shot) { diary.add(shot) }
  }

  days = List.filled_by(13, i => i - 7)
  for day in days {
    first = days.first_where(it => it >= day and not diary.is_full_on(it))
    expect diary.first_day_with_room(day) == first
  }
}

test "the slowest camera needs hours to turn, on either side of midnight" {
  (first, then) = each((-9000, 6000), (6000, -9000))
  camera = Camera(low_orbit(), 45.0, 0.01, 3600, 100)
  expect not camera.can_take_both(shot_at(first), shot_at(then))

  var booked = Diary(camera)
  booked.add(shot_at(first))
  taken = Taken { satellite: 0, site: Target(5.0, -100.0), second: Moment.from_seconds(first) }
  diary = each(booked, Diary(camera, [taken]))
  expect not diary.has_room_for(shot_at(then))
  expect diary.free_runs(taken.site, then, then + 1).is_empty()
}
