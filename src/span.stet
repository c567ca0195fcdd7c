// A stretch of whole seconds.

import ./input { OutOfRange }

// It includes `start` and stops just before `end`.
pub type Span { pub readonly start: Moment, pub readonly end: Moment } where start <= end

// The last whole second that a Moment can hold.
const last_second = 576_460_752_303

// The span of the whole seconds from `start` up to `end`, so both are rounded up. Fails if `end` is
// then the earlier one, and gives the numbers in that failure as seconds since 1970.
pub fn Span.new(start: Moment, end: Moment) -> Span fails OutOfRange {
  (first, stop) = (start.micros().ceil_div(1_000_000), end.micros().ceil_div(1_000_000))
  if not (first <= stop <= last_second) {
    fail OutOfRange { field: "end", value: F64(stop), low: F64(first), high: F64(last_second) }
  }

  Span { start: Moment.from_seconds(first), end: Moment.from_seconds(stop) }
}

// For times that are already whole seconds.
internal fn Span.between(start: Moment, end: Moment) -> Span {
  require start <= end

  Span { start, end }
}

pub fn Span.duration(self) -> Duration { @end - @start }
