// How numbers from outside are refused.

// `field` is the name of the parameter or field that was wrong.
pub data OutOfRange { field: Text, value: F64, low: F64, high: F64 }

pub OutOfRange is Shown {
  fn text(self) -> Text { "{@field} is {@value}, but has to be from {@low} to {@high}" }
}

// NaN is outside every range.
pub fn check_range(field: Str, value: F64, low: F64, high: F64) {
  claim succeeds == (low <= value <= high)

  if not (low <= value <= high) { fail OutOfRange { field, value, low, high } }
}

// Takes an angle in degrees that may go round any number of times, and returns it in radians.
pub fn turning_angle(field: Str, degrees: F64) -> F64 {
  check_range(field, degrees, -F64.max_value(), F64.max_value())
  degrees.floor_mod(360.0).to_radians()
}
