// Looks through a camera's shots in time order, whether they're booked or taken.

import ./aim { Aim }
import ./camera { Camera }

// A booked shot or a taken one.
pub trait Aimed { to_aim(self) -> Aim }

// Several may be in the same second.
pub spec fn is_timeline<T: Aimed>(shots: [T]) -> Bool {
  every j in 0..shots.size {
    every i in 0..j { shots[i].to_aim().second <= shots[j].to_aim().second }
  }
}

pub fn count_before<T: Aimed>(shots: [T], second: Int) -> Size {
  shots.partition_point(shot => shot.to_aim().second < second)
}

// Returns where the shots that are near this second start and end. The rest have time for any turn.
pub fn range_near<T: Aimed>(shots: [T], second: Int, camera: Camera) -> (Size, Size) {
  longest = camera.longest_gap()
  (count_before(shots, second - longest), count_before(shots, second + longest))
}

// Whether the camera has time between `wanted` and each of the shots.
pub fn leaves_time_for<T: Aimed>(shots: [T], wanted: Aim, camera: Camera) -> Bool {
  claim if is_timeline(shots) {
    result == every shot in shots { camera.has_time_for_both(shot.to_aim(), wanted) }
  }

  (from, to) = range_near(shots, wanted.second, camera)
  shots[from..to].all(shot => camera.can_take_both(shot.to_aim(), wanted))
}
