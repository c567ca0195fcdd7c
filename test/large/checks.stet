// How the programs that make large plans check their answers. Times are in 2027.

import overpass { Outcome }

// When the last of these shots is, as in "01-07T11:57:50". Panics if an order has none.
pub fn last_shot(outcomes: [Outcome]) -> Text {
  seconds = outcomes.map(outcome => outcome.slot()?.second else panic("an order has no shot"))
  last = seconds.max() else panic("there are no orders")
  "{last}".trim_prefix("2027-").trim_suffix(".000Z")
}

pub type Wrong { what: Text }

pub Wrong is Shown {
  fn text(self) -> Text { @what }
}

pub fn confirm(is_right: Bool, what: Str) {
  if not is_right { fail Wrong { what } }
}
