fn is_at(target: Target, x: F64, y: F64, z: F64) -> Bool {
  target.position.minus(Vector { x, y, z }).length() < 1e-3
}

test "sites are on the WGS 84 ellipsoid" {
  expect is_at(Target(0.0, 0.0), 6378.137, 0.0, 0.0)
  expect is_at(Target(0.0, -90.0, 2.0), 0.0, -6380.137, 0.0)
  expect is_at(Target(-90.0, 12.0), 0.0, 0.0, -6356.752)
  expect is_at(Target(45.0, 0.0), 4517.591, 0.0, 4487.348)
}

test "every site is within the limits that the search's bounds rely on" {
  height_km = each(-1.0, 10.0)
  for tenths in -900..=900 {
    target = Target(F64(tenths) / 10.0, 37.0, height_km)
    expect innermost_km - 1e-9 <= target.position.length() <= outermost_km + 1e-9
    expect target.up.angle_to(target.position) < lean
  }
}

test "a longitude may go round more than once" {
  expect Target(10.0, -170.0) == Target(10.0, 550.0)
}

test "a site that isn't on the ground is refused" {
  expect Target(each(90.1, -90.1, F64.nan()), 0.0) fails OutOfRange { field: "latitude", .. }
  expect Target(0.0, each(F64.infinity(), F64.nan())) fails OutOfRange { field: "longitude", .. }
  expect Target(0.0, 0.0, each(-1.5, 350.0)) fails OutOfRange { field: "height_km", .. }
}

test "a refusal names the field and its range" {
  message = ("{Target(95.0, 0.0).up.z}") catch e { "{e}" }
  expect message == "latitude is 95, but has to be from -90 to 90"
}
