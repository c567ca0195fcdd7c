// The shots that are booked on one camera.

import ./camera { Camera, LineOfSight }
import ./span { day_of }

// `order` is a position in the list of orders.
pub data Entry { order: Size, second: Int, sight: LineOfSight }

// The entries are in time order.
pub type Diary { pub readonly camera: Camera, pub readonly entries: List<Entry> = [] }

pub fn Diary.new(camera: Camera) -> Diary { Diary { camera } }

// This defines a free second.
pub fn Diary.has_room_for(self, shot: Entry) -> Bool {
  @entries.count(entry => day_of(entry.second) == day_of(shot.second)) < @camera.shots_per_day
    and @entries.all(entry => if entry.second <= shot.second {
      can_follow(entry, shot, @camera)
    } else {
      can_follow(shot, entry, @camera)
    })
}

fn can_follow(earlier: Entry, later: Entry, camera: Camera) -> Bool {
  F64(later.second - earlier.second) >= camera.seconds_for(earlier.sight.turn_to(later.sight))
}

// Panics if there's no room, since only a bug in the planner could cause that.
pub fn Diary.book(edit self, shot: Entry) {
  if not @has_room_for(shot) { panic("the planner proposed a second that isn't free") }
  @entries.insert(@count_before(shot.second), shot)
}

fn Diary.count_before(self, second: Int) -> Size {
  @entries.partition_point(entry => entry.second < second)
}
