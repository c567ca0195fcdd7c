import time
import ./orbit { Elements }

// The sun crosses the equator on this day, and stands over the prime meridian at this time.
const noon = time.parse("2027-03-20T12:07:30Z") else panic("not a time")

// It's 500 km above latitude 0, longitude 0.
fn overhead() -> Orbit {
  Orbit(Elements {
    epoch: noon,
    semi_major_axis_km: 6878.137,
    inclination: 90.0,
    ascending_node: earth.rotation_at(noon.seconds()).to_degrees(),
  })
}

test "a site straight below needs no tilt" {
  view = view_at(overhead(), Target(0.0, 0.0), noon.seconds())
  expect view.tilt < 1e-9 and view.elevation > 90.0 - 1e-9
  expect view.distance_km.is_near(500.0, 1e-9)
  expect view.sun > 89.8
}

test "the angles to a site off to one side close the triangle with the Earth's center" {
  view = view_at(overhead(), Target(0.0, 5.0), noon.seconds())
  expect view.tilt.is_near(46.677, 0.001)
  expect (view.tilt + view.elevation + 5.0).is_near(90.0, 1e-9)
}

test "a site on the far side of the Earth isn't allowed, though it needs no tilt" {
  view = view_at(overhead(), Target(0.0, 180.0), noon.seconds())
  expect view.tilt < 1e-9
  expect not Limits(90.0, -90.0).allow(view)
}

test "a view exactly at both limits is allowed, and one on the horizon isn't" {
  limits = Limits(max_tilt: 30.0, min_sun: 10.0)
  view = View { tilt: 30.0, elevation: 57.0, sun: 10.0, distance_km: 585.0 }
  expect limits.allow(view)
  expect not limits.allow(View { ..view, tilt: 30.001 })
  expect not limits.allow(View { ..view, sun: 9.999 })
  expect not limits.allow(View { ..view, elevation: 0.0 })
}

test "a limit that means nothing is refused" {
  expect Limits(each(-1.0, 91.0, F64.nan()), 0.0) fails OutOfRange { field: "max_tilt", .. }
  expect Limits(30.0, each(-91.0, 91.0, F64.nan())) fails OutOfRange { field: "min_sun", .. }
}
