// The shots that one camera took before the plan. Unlike booked shots, they may clash.

import ./aim { Aim, is_sight }
import ./camera { Camera }
import ./span { day_seconds }
import ./target { Target }
import ./timeline { count_before, is_timeline, range_near }

// A shot that a camera has taken, which a plan has to work around.
pub data Taken {
  satellite: Int,  // This is a position in the list of cameras, which may no longer have it.
  site: Target,
  second: Moment,  // This is rounded down to a whole second.
}

pub type History { pub readonly aims: List<Aim> }
  claim is_timeline(@aims)

pub spec fn History.size_on(self, day: Int) -> Int {
  @aims.count(aim => aim.second.floor_div(86_400) == day)
}

// Whether it has each of these shots, and as many as they do on each day.
pub spec fn History.has_all(self, shots: [Taken], camera: Camera) -> Bool {
  (every shot in shots {
    any aim in @aims {
      aim.second == shot.second.seconds()
        and is_sight(aim.sight, camera.orbit, shot.site, aim.second)
    }
  })
    and every day: Int {
      @size_on(day) == shots.count(shot => shot.second.seconds().floor_div(86_400) == day)
    }
}

pub spec fn History.is_clear_of(self, shot: Aim, camera: Camera) -> Bool {
  every aim in @aims { camera.has_time_for_both(aim, shot) }
}

pub fn History.new(camera: Camera, shots: [Taken]) -> History {
  claim result.has_all(shots, camera)

  var aims = shots.map(shot => Aim(camera.orbit, shot.site, shot.second.seconds()))
  aims.sort_by(aim => aim.second)
  History { aims }
}

pub fn History.count_on(self, day: Int) -> Int {
  claim result == @size_on(day)

  count_before(@aims, (day + 1) * day_seconds) - count_before(@aims, day * day_seconds)
}

// How many more seconds than it needs a shot would have, beside the one that leaves it the fewest.
// That needn't be a neighbor, since taken shots may clash. Those that are far enough off for any
// turn count as needing the longest, so a positive answer may be too low.
pub fn History.spare_beside_all(self, shot: Aim, camera: Camera) -> F64 {
  if @aims.is_empty() { return F64.infinity() }
  longest = camera.longest_gap()
  (from, to) = range_near(@aims, shot.second, camera)
  var spare = F64.infinity()
  if from > 0 { spare = F64(shot.second - longest - @aims[from - 1].second) }
  if to < @aims.size {
    spare = min(spare, F64(@aims[to].second - longest - shot.second))
  }

  for aim in @aims[from..to] { spare = min(spare, camera.time_to_spare(aim, shot)) }
  spare
}
