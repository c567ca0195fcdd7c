// The terms of the claims on `plan` about the time between two shots.

part of camera

// Whether this many seconds are enough to turn by this many degrees, and to settle.
pub spec fn Camera.is_enough(self, seconds: Int, turn: F64) -> Bool {
  opaque

  Int.min_value() <= seconds <= Int.max_value()
    and F64(seconds) >= F64(@settling_seconds) + turn / @turn_rate
}

// Whether there's time to turn from one to the other, and to settle. No pair is let off: if its
// angle weren't a possible turn, which the prover can't rule out, it would need the widest.
internal spec fn Camera.has_time(self, earlier: Aim, later: Aim) -> Bool {
  opaque

  earlier.second < later.second
    and earlier.sight.angle_to(later.sight) returns _
    and @is_enough(later.second - earlier.second, turn_for(earlier.sight.angle_to(later.sight)))
}

// The limit is `widest_turn`, written out so that a slip in that can't weaken the claims.
spec fn turn_for(angle: F64) -> F64 {
  if 0.0 <= angle <= 180.5 { angle } else { 180.5 }
}

internal spec fn Camera.has_time_for_both(self, a: Aim, b: Aim) -> Bool {
  @has_time(a, b) or @has_time(b, a)
}

// Time for the widest turn is time for any other, and so is any longer time.
proof fn is_enough_for_any_turn(camera: Camera, gap: Int) {
  require 0 < gap < 86_400, camera.is_enough(gap, 180.5)

  claim every seconds: Int {
    every turn: F64 {
      if seconds >= gap and 0.0 <= turn <= 180.5 { camera.is_enough(seconds, turn) }
    }
  }
}
