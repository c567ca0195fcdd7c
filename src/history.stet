// The shots that one camera took before the plan. Unlike booked shots, they may clash.

import ./camera { Aim, Camera, Taken }
import ./span { day_of, day_seconds }

pub type History { pub readonly aims: List<Aim> }
  claim every j in 0..@aims.size {
    every i in 0..j { @aims[i].second <= @aims[j].second }
  }

pub fn History.new(camera: Camera, shots: [Taken]) -> History {
  var aims = shots.map(shot => Aim(camera.orbit, shot.site, shot.second.seconds()))
  aims.sort_by(aim => aim.second)
  History { aims }
}

fn History.count_before(self, second: Int) -> Size {
  @aims.partition_point(aim => aim.second < second)
}

pub fn History.count_on(self, day: Int) -> Int {
  claim result == @aims.count(aim => day_of(aim.second) == day)

  @count_before((day + 1) * day_seconds) - @count_before(day * day_seconds)
}

pub fn History.leaves_time_for(self, shot: Aim, camera: Camera) -> Bool {
  longest = camera.longest_gap()
  @aims[@count_before(shot.second - longest)..@count_before(shot.second + longest)].all(
    aim => camera.can_take_both(aim, shot)
  )
}

// How many more seconds than it needs a shot would have, beside the one that leaves it the fewest.
// That needn't be a neighbor, so this looks each way until the rest are too far off to matter.
pub fn History.time_to_spare(self, shot: Aim, camera: Camera) -> F64 {
  at = @count_before(shot.second)
  var spare = F64.infinity()
  for step in [-1, 1] {
    var i = if step < 0 { at - 1 } else { at }
    while @aims.get(i) is some(aim)
        and F64((aim.second - shot.second).abs() - camera.longest_gap()) < spare {
      spare = min(spare, camera.time_to_spare(aim, shot))
      i += step
    }
  }

  spare
}
