// A stretch of whole seconds.

import ./input { OutOfRange }

// It includes `start` and stops just before `end`.
pub type Span { pub readonly start: Moment, pub readonly end: Moment } where start <= end

// The last whole second that a Moment can hold.
const last_second = 576_460_752_303

// The span of the whole seconds from `start` up to `end`, so both are rounded up. Fails if `end` is
// then the earlier one, and gives the numbers in that failure as seconds since 1970.
pub fn Span.new(start: Moment, end: Moment) -> Span fails OutOfRange {
  // A span is refused if it runs backward past a whole second, or ends after the last one.
  claim succeeds
    == (end.micros() <= 576_460_752_303_000_000 and second_from(start) <= second_from(end))

  // Each end moves up to a whole second, and no farther.
  claim if succeeds {
    is_rounded_up(result.start, start) and is_rounded_up(result.end, end)
  }

  (first, stop) = (start.micros().ceil_div(1_000_000), end.micros().ceil_div(1_000_000))
  if not (first <= stop <= last_second) {
    fail OutOfRange { field: "end", value: F64(stop), low: F64(first), high: F64(last_second) }
  }

  Span { start: Moment.from_seconds(first), end: Moment.from_seconds(stop) }
}

// The first whole second that isn't before the moment.
spec fn second_from(moment: Moment) -> Int { -(-moment.micros()).floor_div(1_000_000) }

spec fn is_rounded_up(rounded: Moment, moment: Moment) -> Bool {
  rounded.micros() % 1_000_000 == 0 and 0 <= rounded.micros() - moment.micros() < 1_000_000
}

// For times that are already whole seconds.
internal fn Span.between(start: Moment, end: Moment) -> Span {
  require start <= end

  Span { start, end }
}

// The seconds that aren't before `moment`. Its end stays where it is, even if that leaves none.
internal fn Span.left_at(self, moment: Moment) -> Span {
  Span { start: max(@start, min(moment, @end).round_up(1s)), end: @end }
}

// Whether any of its seconds is in this UTC day.
internal fn Span.touches(self, day: Int) -> Bool {
  max(@start.seconds(), day * day_seconds) < min(@end.seconds(), (day + 1) * day_seconds)
}

pub fn Span.duration(self) -> Duration { @end - @start }

internal const day_seconds = 86_400

// The UTC day that a second is in. Both are counted from 1970.
internal fn day_of(second: Int) -> Int { second.floor_div(day_seconds) }

// The same for claims, which don't rely on the code's constant.
internal spec fn utc_day(second: Int) -> Int { second.floor_div(86_400) }
