// A satellite's camera.

part turning, terms/camera

import ./aim { Aim, widest_turn }
import ./earth
import ./input { OutOfRange, check_range }
import ./orbit { Orbit }
import ./span { day_seconds }
import ./target { outermost_km }

pub type Camera {
  pub readonly orbit: Orbit,
  pub readonly max_tilt: F64,                            // In degrees.
  pub readonly turn_rate: F64 where 0.01 <= it <= 90.0,  // In degrees a second.
  pub readonly settling_seconds: Int where 1 <= it <= 3600,
  pub readonly shots_per_day: Int where it >= 0,  // This is the most that it stores in a UTC day.
}

pub fn Camera.new(
  orbit: Orbit,
  max_tilt: F64,
  turn_rate: F64,
  settling_seconds: Int,
  shots_per_day: Int,
) -> Camera fails OutOfRange {
  claim succeeds
    == (0.0 <= max_tilt <= 90.0
      and 0.01 <= turn_rate <= 90.0
      and 1 <= settling_seconds <= 3600
      and shots_per_day >= 0)

  claim if succeeds {
    identical(result, Camera { orbit, max_tilt, turn_rate, settling_seconds, shots_per_day })
  }

  check_range("max_tilt", max_tilt, 0.0, 90.0)
  check_range("turn_rate", turn_rate, 0.01, 90.0)
  check_range("settling_seconds", F64(settling_seconds), 1.0, 3600.0)
  check_range("shots_per_day", F64(shots_per_day), 0.0, F64.infinity())
  Camera { orbit, max_tilt, turn_rate, settling_seconds, shots_per_day }
}
