// Times one search: bench SATELLITES SITES DAYS.

import overpass { Elements, Limits, Orbit, Span, Target, schedules }
import random
import ../test/helpers/samples { today }

const start = today

// They're about 500 km up, in ten planes that keep pace with the sun.
fn fleet_of(count: Size) -> List<Orbit> {
  List.filled_by(count, i => Orbit(Elements {
    epoch: start,
    semi_major_axis_km: 6860.0 + F64(i % 41),
    eccentricity: 0.001,
    inclination: 97.4,
    ascending_node: 36.0 * F64(i % 10),
    mean_anomaly: 137.5 * F64(i),
  }))
}

// They're spread evenly over the globe.
fn sites_of(count: Size) -> List<Target> {
  var rng = random.new(1), sites = List<Target>()
  for _ in 0..count {
    sites.push(Target((2.0 * rng.float() - 1.0).asin().to_degrees(), 360.0 * rng.float()))
  }

  sites
}

fn main() -> u8 {
  [some(satellites), some(sites), some(days)] = Env.args()
      .map(arg => Size.of(try arg.to_int())) else {
    Log.line("usage: bench SATELLITES SITES DAYS")
    return 2
  }

  (orbits, targets) = (fleet_of(satellites), sites_of(sites))
  began = Clock.monotonic()
  found = schedules(orbits, targets, Limits(30.0, 10.0), Span(start, start + 24h * days))
  took = Clock.monotonic() - began
  Console.print("{found.sum(schedule => schedule.windows.size).with_commas()} windows in {took}")
  0
}
