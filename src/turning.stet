// The time that a camera needs between two shots.

part of camera

// How far apart two shots have to be, with a turn of this many degrees between them.
fn Camera.seconds_for(self, turn: F64) -> F64 { F64(@settling_seconds) + turn / @turn_rate }

// Two shots that are this many seconds apart have time for any turn.
internal fn Camera.longest_gap(self) -> Int {
  claim 0 < result < day_seconds
  claim every a: Aim {
    every b: Aim {
      if b.second - a.second >= result { @has_time(a, b) }
    }
  }

  gap = @seconds_for(widest_turn).ceil().to_int() else panic("the camera can't turn")
  proof is_enough_for_any_turn(self, gap)
  gap
}

// Whether it has time to turn and settle between the two, whichever is the earlier.
internal fn Camera.can_take_both(self, a: Aim, b: Aim) -> Bool {
  claim result == @has_time_for_both(a, b)

  (earlier, later) = if a.second <= b.second { (a, b) } else { (b, a) }
  earlier.second < later.second
    and F64(later.second - earlier.second) >= @seconds_for(earlier.sight.turn_to(later.sight))
}

// How many more seconds than it needs there are between the two.
internal fn Camera.time_to_spare(self, a: Aim, b: Aim) -> F64 {
  F64((a.second - b.second).abs()) - @seconds_for(a.sight.turn_to(b.sight))
}

// A bound on how fast its line of sight to any site turns, in degrees a second.
internal fn Camera.fastest_swing(self) -> F64 {
  // The satellite's motion looks larger from a site than from the Earth's center. `fastest_turn`
  // already counts the Earth's turning, so adding it again leaves room for rounding.
  magnified = @orbit.perigee_km() / (@orbit.perigee_km() - outermost_km)
  ((@orbit.fastest_turn() + earth.turn_rate) * magnified).to_degrees()
}
