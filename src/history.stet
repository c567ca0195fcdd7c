// The shots that one camera took before the plan. Unlike booked shots, they may clash.

import ./aim { Aim, is_sight }
import ./camera { Camera }
import ./span { day_of, day_seconds, utc_day }
import ./target { Target }
import ./timeline { count_before, is_timeline, range_near }

// A shot that a camera has taken, which a plan has to work around.
pub data Taken {
  satellite: Int,  // This is a position in the list of cameras, which may no longer have it.
  site: Target,
  second: Moment,  // This is rounded down to a whole second.
}

internal spec fn Taken.day(self) -> Int { utc_day(@second.seconds()) }

pub type History { pub readonly aims: List<Aim> }
  claim is_timeline(@aims)

pub spec fn History.size_on(self, day: Int) -> Int { @aims.count(aim => aim.day() == day) }

// Whether it has each of these shots, and as many as they do on each day.
pub spec fn History.has_all(self, shots: [Taken], camera: Camera) -> Bool {
  (every shot in shots {
    any aim in @aims {
      aim.second == shot.second.seconds()
        and is_sight(aim.sight, camera.orbit, shot.site, aim.second)
    }
  }) and every day: Int { @size_on(day) == shots.count(shot => shot.day() == day) }
}

pub spec fn History.is_clear_of(self, shot: Aim, camera: Camera) -> Bool {
  every aim in @aims { camera.has_time_for_both(aim, shot) }
}

pub spec fn are_rising(days: [Int]) -> Bool {
  every j in 0..days.size {
    every i in 0..j { days[i] < days[j] }
  }
}

pub fn History.new(camera: Camera, shots: [Taken]) -> History {
  claim result.has_all(shots, camera)

  var aims = shots.map(shot => Aim(camera.orbit, shot.site, shot.second.seconds()))
  aims.sort_by(aim => aim.second)
  History { aims }
}

pub fn History.count_on(self, day: Int) -> Int {
  claim result == @size_on(day)

  count_before(@aims, (day + 1) * day_seconds) - count_before(@aims, day * day_seconds)
}

// The days that have some shots, and at least this many.
pub fn History.days_with(self, least: Int) -> List<Int> {
  claim are_rising(result)
  claim every day: Int { result.has(day) == (@size_on(day) >= max(least, 1)) }

  var days = List<Int>()
  for at, aim in @aims {
    invariant are_rising(days)
    invariant every day: Int {
      days.has(day) == (@size_on(day) >= least and any done in @aims[..at] { done.day() == day })
    }

    day = day_of(aim.second)
    is_first = at == 0 or day_of(@aims[at - 1].second) != day
    if is_first and @count_on(day) >= least { days.push(day) }
  }

  days
}

// How many more seconds than it needs a shot would have, beside the one that leaves it the fewest.
// That needn't be a neighbor, since taken shots may clash. Those that are far enough off for any
// turn count as needing the longest, so a positive answer may be too low.
pub fn History.spare_beside_all(self, shot: Aim, camera: Camera) -> F64 {
  if @aims.is_empty() { return F64.infinity() }
  longest = camera.longest_gap()
  (from, to) = range_near(@aims, shot.second, camera)
  var spare = F64.infinity()
  if from > 0 { spare = F64(shot.second - longest - @aims[from - 1].second) }
  if to < @aims.size {
    spare = min(spare, F64(@aims[to].second - longest - shot.second))
  }

  for aim in @aims[from..to] { spare = min(spare, camera.time_to_spare(aim, shot)) }
  spare
}
