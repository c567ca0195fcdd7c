import time

fn second_of(text: Str) -> Int { (time.parse(text) else panic("not a time")).seconds() }

fn rotation_degrees(text: Str) -> F64 { rotation_at(second_of(text)).to_degrees().floor_mod(360.0) }

// These are examples 12.a and 12.b of Meeus, Astronomical Algorithms.
test "sidereal time matches the textbook's" {
  expect rotation_degrees("1987-04-10T00:00:00Z").is_near(197.693195, 1e-4)
  expect rotation_degrees("1987-04-10T19:21:00Z").is_near(128.737873, 1e-4)
}

// This is his example 25.a.
test "the sun's place among the stars matches the textbook's" {
  date = "1992-10-13T00:00:00Z"
  sun = sun_at(second_of(date))
  right_ascension = (sun.y.atan2(sun.x).to_degrees() + rotation_degrees(date)).floor_mod(360.0)
  expect right_ascension.is_near(198.38083, 0.01)
  expect sun.z.asin().to_degrees().is_near(-7.78507, 0.01)
}

test "the Earth turns evenly through noon, where the formula drops a whole turn" {
  noon = second_of("2027-01-07T12:00:00Z")
  expect (rotation_at(noon) - rotation_at(noon - 1)).floor_mod(tau).is_near(turn_rate, 1e-12)
}
