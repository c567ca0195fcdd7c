// Searches a week for about 200 satellites, over 1,000 scattered sites and then over 20,000 that
// are in cities. It tries every second of that week for a few of the pairs.

import overpass { Elements, Limits, Orbit, Span, Target, look, schedules }
import ./helpers/samples { today }

const start = today
const seconds = 7 * 86_400

// Most fly low, and every fiftieth is on a Molniya orbit.
fn orbit_of(i: Size) -> Orbit {
  is_high = i % 50 == 49
  Orbit(Elements {
    epoch: start,
    semi_major_axis_km: if is_high { 26_560.0 } else { 6860.0 + F64(i) },
    eccentricity: if is_high { 0.74 } else { 0.001 },
    inclination: if is_high { 63.4 } else { 97.4 },
    ascending_node: 36.0 * F64(i % 10),
    argument_of_perigee: 270.0,
    mean_anomaly: 137.5 * F64(i),
  })
}

// The start, the best moment and the end of each window.
fn plain_times(orbit: Orbit, target: Target) -> List<(Moment, Moment, Moment)> {
  var found = List<(Moment, Moment, Moment)>(), least_tilt = 0.0
  for second in 0..seconds {
    now = start + 1s * second
    view = look(orbit, target, now)
    if view.elevation <= 0.0 or view.tilt > 30.0 or view.sun < 10.0 { continue }
    if edit found.last() is some(open) and open.2 == now {
      open.2 = now + 1s
      if view.tilt >= least_tilt { continue }
      open.1 = now
    } else {
      found.push((now, now, now + 1s))
    }

    least_tilt = view.tilt
  }

  found
}

fn scattered_site(i: Size) -> Target {
  Target((F64(i) / 500.0 - 1.0).asin().to_degrees(), 137.5 * F64(i))
}

// Each is within three degrees of one of 60 cities.
fn city_site(i: Size) -> Target {
  (city, north, east) = (F64(i % 60), F64(i * 37 % 601) / 100.0, F64(i * 101 % 599) / 100.0)
  Target(-43.0 + 1.7 * city + north, 137.5 * city + east)
}

fn main() -> u8 {
  orbits = List.filled_by(200, i => orbit_of(i))
  low_orbits = List.filled_by(200, i => i).filter(i => i % 50 != 49).map(i => orbit_of(i))
  scattered = List.filled_by(1000, i => scattered_site(i))
  cities = List.filled_by(20_000, i => city_site(i))
  is_right = matches(orbits, scattered, [
    (0, 400),
    (49, 800),
    (77, 500),
    (134, 10),
    (199, 300),
    (198, 700),
  ]) and matches(low_orbits, cities, List.filled_by(16, i => (13 * i, 1237 * i)))
  if is_right { 0 } else { 1 }
}

// Takes the positions of a satellite and a site for each pair to compare.
fn matches(orbits: [Orbit], targets: [Target], pairs: [(Int, Int)]) -> Bool {
  found = schedules(orbits, targets, Limits(30.0, 10.0), Span(start, start + 1s * seconds))

  // An orbit that nearly repeats each day may miss a site all week, so a pair may have no windows.
  var compared = 0
  for (satellite, site) in pairs {
    windows = found[site].windows.filter(window => window.satellite == satellite)
    expected = plain_times(orbits[satellite], targets[site])
    if windows.map(w => (w.start, w.best, w.end)) != expected {
      Log.line("satellite {satellite} has the wrong windows over site {site}")
      return false
    }

    compared += expected.size
  }

  Console.print("{compared} windows were compared")
  compared >= 20
}
