// The plain version. It calls nothing of the package's, and takes the textbook's route where the
// package takes another: axes that are fixed to the stars, the true anomaly, and bisection.

import math { pi, tau }
import overpass { Elements, View }

pub data Site { latitude: F64, longitude: F64, height_km: F64 = 0.0 }

pub type Point = [F64; 3]

const radius = 6378.137
const polar_radius = radius * (1.0 - 1.0 / 298.257223563)

fn dot(a: Point, b: Point) -> F64 { a[0] * b[0] + a[1] * b[1] + a[2] * b[2] }

fn length(a: Point) -> F64 { dot(a, a).sqrt() }

// In degrees, from the two diagonals of the rhombus that the directions span.
pub fn angle(a: Point, b: Point) -> F64 {
  (p, q) = (length(a), length(b))
  apart = length([a[0] / p - b[0] / q, a[1] / p - b[1] / q, a[2] / p - b[2] / q])
  together = length([a[0] / p + b[0] / q, a[1] / p + b[1] / q, a[2] / p + b[2] / q])
  2.0 * apart.atan2(together).to_degrees()
}

fn days_since_2000(moment: Moment) -> F64 { F64(moment.seconds() - 946_728_000) / 86_400.0 }

fn eccentric_anomaly(mean: F64, e: F64) -> F64 {
  var low = mean - e, high = mean + e
  while high - low > 1e-14 {
    middle = (low + high) / 2.0
    if middle - e * middle.sin() < mean { low = middle } else { high = middle }
  }

  (low + high) / 2.0
}

pub fn satellite_at(elements: Elements, moment: Moment) -> Point {
  (a, e) = (elements.semi_major_axis_km, elements.eccentricity)
  i = elements.inclination.to_radians()
  t = (moment - elements.epoch).float_seconds()
  n = (398_600.4418 / (a * a * a)).sqrt()
  k = 1.5 * 1.08262668e-3 * (radius / (a * (1.0 - e * e))).powi(2)
  sin2 = i.sin() * i.sin()

  node = elements.ascending_node.to_radians() - n * k * i.cos() * t
  perigee = elements.argument_of_perigee.to_radians() + n * k * (2.0 - 2.5 * sin2) * t
  mean_rate = n * (1.0 + k * (1.0 - e * e).sqrt() * (1.0 - 1.5 * sin2))
  mean = (elements.mean_anomaly.to_radians() + mean_rate * t + pi).floor_mod(tau) - pi

  eccentric = eccentric_anomaly(mean, e)
  u = perigee + 2.0 * (((1.0 + e) / (1.0 - e)).sqrt() * (eccentric / 2.0).tan()).atan()
  r = a * (1.0 - e * eccentric.cos())
  [
    r * (node.cos() * u.cos() - node.sin() * u.sin() * i.cos()),
    r * (node.sin() * u.cos() + node.cos() * u.sin() * i.cos()),
    r * u.sin() * i.sin(),
  ]
}

fn sun_at(moment: Moment) -> Point {
  d = days_since_2000(moment)
  g = (357.528 + 0.9856003 * d).to_radians()
  longitude = (280.460 + 0.9856474 * d + 1.915 * g.sin() + 0.020 * (2.0 * g).sin()).to_radians()
  obliquity = (23.439 - 0.0000004 * d).to_radians()
  [longitude.cos(), obliquity.cos() * longitude.sin(), obliquity.sin() * longitude.sin()]
}

// The site's angle east of the equinox, in radians.
fn east_of(site: Site, moment: Moment) -> F64 {
  sidereal = 280.46061837 + 360.98564736629 * days_since_2000(moment)
  (sidereal + site.longitude).to_radians()
}

// From the site to the satellite.
pub fn line_to(satellite: Point, site: Site, moment: Moment) -> Point {
  (east, north) = (east_of(site, moment), site.latitude.to_radians())
  reduced = (polar_radius * north.sin()).atan2(radius * north.cos())
  from_axis = radius * reduced.cos() + site.height_km * north.cos()
  [
    satellite[0] - from_axis * east.cos(),
    satellite[1] - from_axis * east.sin(),
    satellite[2] - polar_radius * reduced.sin() - site.height_km * north.sin(),
  ]
}

// Takes the satellite's position from `satellite_at`.
pub fn view_from(satellite: Point, site: Site, moment: Moment) -> View {
  (east, north) = (east_of(site, moment), site.latitude.to_radians())
  sight = line_to(satellite, site, moment)
  up = [north.cos() * east.cos(), north.cos() * east.sin(), north.sin()]
  View {
    tilt: angle(sight, satellite),
    elevation: 90.0 - angle(sight, up),
    sun: 90.0 - angle(sun_at(moment), up),
    distance_km: length(sight),
  }
}

// It stops just before `end`.
pub data Run { satellite: Int, start: Moment, end: Moment, best: Moment, tilt: F64 }

// Tries every second of every satellite, and returns the runs in the order that they start.
pub fn runs(
  satellite_count: Int,
  max_tilt: F64,
  min_sun: F64,
  start: Moment,
  seconds: Int,
  view_of: fn(Int, Moment) -> View,
) -> List<Run> {
  var found = List<Run>()
  for second in 0..seconds {
    now = start + 1s * second
    for satellite in 0..satellite_count {
      view = view_of(satellite, now)
      if view.elevation <= 0.0 or view.tilt > max_tilt or view.sun < min_sun { continue }
      if found.find_last_where(run => run.satellite == satellite and run.end == now) is some(i) {
        found[i].end = now + 1s
        if view.tilt < found[i].tilt { found[i] = Run { ..found[i], best: now, tilt: view.tilt } }
      } else {
        found.push(Run { satellite, start: now, end: now + 1s, best: now, tilt: view.tilt })
      }
    }
  }

  found
}

// Counts the seconds with no chance, and returns the first of the longest stretches.
pub fn longest_wait(found: [Run], start: Moment, seconds: Int) -> (Moment, Moment) {
  var longest = (start, start), waited = 0s
  for second in 0..seconds {
    now = start + 1s * second
    waited = if found.any(run => run.start <= now < run.end) { 0s } else { waited + 1s }
    if waited > longest.1 - longest.0 { longest = (now + 1s - waited, now + 1s) }
  }

  longest
}
