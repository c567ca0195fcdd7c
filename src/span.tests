const noon = Moment.from_seconds(1_800_000_000)

test "a span has the whole seconds from its start up to its end" {
  expect Span(noon, noon + 1h) == Span { start: noon, end: noon + 1h }
  expect Span(noon + 1ms, noon + 2001ms) == Span { start: noon + 1s, end: noon + 3s }
  expect Span(Moment.from_ms(-1500), Moment.epoch()).start == Moment.from_seconds(-1)
  expect Span(noon, noon).duration() == 0s
}

test "a span that runs backward, or past the last second, is refused" {
  expect Span(noon, noon - 1s) fails OutOfRange { field: "end", .. }
  expect Span(noon, Moment.from_seconds(last_second) + 1ms) fails OutOfRange { field: "end", .. }
}

test "ends that round up to the same second make an empty span, whichever comes first" {
  (start, end) = each((noon + 200ms, noon + 700ms), (noon + 700ms, noon + 200ms))
  expect Span(start, end) == Span(noon + 1s, noon + 1s)
}
