import ./orbit { Elements, Orbit }
import ./target { Target }

fn low_orbit() -> Orbit {
  Orbit(Elements { epoch: Moment.epoch(), semi_major_axis_km: 6995.0, inclination: 97.86 })
}

fn shot_at(second: Int) -> Entry {
  Entry { order: 0, second, sight: LineOfSight(low_orbit(), Target(5.0, -100.0), second) }
}

test "exactly the time to turn and settle is enough, before a shot or after it" {
  (booked, shot) = (shot_at(100), shot_at(each(91, 109)))
  exact_rate = booked.sight.turn_to(shot.sight) / 4.0
  rate = each(exact_rate, exact_rate * (1.0 - 1e-14))
  var diary = Diary(Camera(low_orbit(), 45.0, rate, 5, 100))
  diary.book(booked)
  expect diary.has_room_for(shot) == (rate == exact_rate)
}

test "the store is emptied at midnight, even before 1970" {
  midnight = each(-86_400, 0, 86_400)
  var diary = Diary(Camera(low_orbit(), 45.0, 90.0, 1, 2))
  diary.book(shot_at(midnight - 100))
  diary.book(shot_at(midnight - 86_400))
  expect diary.entries.map(entry => entry.second) == [midnight - 86_400, midnight - 100]
  expect not diary.has_room_for(shot_at(midnight - 1))
  expect diary.has_room_for(shot_at(midnight))
}

test "a camera needs its time across midnight too" {
  var diary = Diary(Camera(low_orbit(), 45.0, 90.0, 5, 1))
  diary.book(shot_at(-1))
  expect not diary.has_room_for(shot_at(4))
  expect diary.has_room_for(shot_at(5))
}
