// The shots that are booked on one camera, around those that it has taken.

import ./camera { Aim, Camera, Taken }
import ./history { History }
import ./span { day_of, day_seconds }
import ./target { Target }

// `order` is a position in the list of orders.
pub data Entry { order: Size, aim: Aim }

pub type Diary {
  pub readonly camera: Camera,
  pub readonly history: History,
  pub readonly entries: List<Entry> = [],
}
  // The entries are in time order, and the camera has time between any two of them.
  claim every j in 0..@entries.size {
    every i in 0..j { @camera.has_time(@entries[i].aim, @entries[j].aim) }
  }

  claim every entry in @entries {
    every aim in @history.aims {
      @camera.has_time(aim, entry.aim) or @camera.has_time(entry.aim, aim)
    }
  }

  claim every day: Int {
    booked = @entries.count(entry => day_of(entry.aim.second) == day)
    booked == 0
      or booked + @history.aims.count(aim => day_of(aim.second) == day) <= @camera.shots_per_day
  }

// Takes the shots that this camera has taken.
pub fn Diary.new(camera: Camera, taken: [Taken] = []) -> Diary {
  Diary { camera, history: History(camera, taken) }
}

// This defines a free second.
pub fn Diary.has_room_for(self, shot: Aim) -> Bool {
  day = day_of(shot.second)
  @entries.count(entry => day_of(entry.aim.second) == day) + @history.count_on(day)
      < @camera.shots_per_day
    and @entries.all(entry => @camera.can_take_both(entry.aim, shot))
    and @history.leaves_time_for(shot, @camera)
}

// Panics if there's no room, since only a bug in the planner could cause that.
pub fn Diary.book(edit self, shot: Entry) {
  claim any entry in @entries { identical(entry, shot) }
  claim every before in old @entries {
    any entry in @entries { identical(entry, before) }
  }

  claim every entry in @entries {
    identical(entry, shot) or any before in old @entries { identical(entry, before) }
  }

  if not @has_room_for(shot.aim) { panic("the planner proposed a second that isn't free") }
  @entries.insert(@count_before(shot.aim.second), shot)
}

fn Diary.count_before(self, second: Int) -> Size {
  @entries.partition_point(entry => entry.aim.second < second)
}

fn Diary.is_full_on(self, day: Int) -> Bool {
  booked = @count_before((day + 1) * day_seconds) - @count_before(day * day_seconds)
  booked + @history.count_on(day) >= @camera.shots_per_day
}

// Skips the seconds that aren't free for any site, because the store is full or a booked shot is
// within the settling time. Returns the first that's left, from `start` up to `end`.
pub fn Diary.first_idle(self, start: Int, end: Int) -> Int? {
  settling = @camera.settling_seconds
  var second = start
  while second < end {
    if @is_full_on(day_of(second)) {
      second = (day_of(second) + 1) * day_seconds
    } else if @entries[..@count_before(second + settling)].last() is some(entry)
        and entry.aim.second + settling > second {
      second = entry.aim.second + settling
    } else {
      return second
    }
  }

  none
}

// Returns the start and the end of each run of free seconds, from `start` up to `end`.
pub fn Diary.free_runs(self, site: Target, start: Int, end: Int) -> List<(Int, Int)> {
  // The time to spare changes by less than this each second, so it takes a while to change sign.
  pace = 1.0 + @camera.fastest_swing() / @camera.turn_rate
  var runs = List<(Int, Int)>(), next = start
  while @first_idle(next, end) is some(second) {
    spare = @time_to_spare(site, second)
    left = min(end, (day_of(second) + 1) * day_seconds) - second
    next = second + (spare.abs() / pace).ceil().to_int_clamped(1, left)
    if spare < 0.0 { continue }
    if edit runs.last() is some(run) and run.1 == second {
      run.1 = next
    } else {
      runs.push((second, next))
    }
  }

  runs
}

// How many more seconds than it needs a shot would have, on its tighter side. Of the booked shots,
// only its neighbors matter, since a turn by way of one is never shorter than a direct turn.
fn Diary.time_to_spare(self, site: Target, second: Int) -> F64 {
  shot = Aim(@camera.orbit, site, second)
  at = @count_before(second)
  var spare = @history.time_to_spare(shot, @camera)
  for entry in @entries[max(at - 1, 0)..min(at + 1, @entries.size)] {
    spare = min(spare, @camera.time_to_spare(entry.aim, shot))
  }

  spare
}
