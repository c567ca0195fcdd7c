// Times an imagery company's searches for one day: searches [fleet | survey | quotes].
//
// Each job prints a digest of all that it found, so that two builds can be compared.

import overpass { Elements, Limits, Orbit, Schedule, Span, Target, schedules }
import random { Rng }

pub const today = Moment.from_seconds(1_800_000_000)
const equator_km = 6378.137

pub fn between(edit rng: Rng, low: F64, high: F64) -> F64 { low + (high - low) * rng.float() }

// Three in four keep pace with the sun, which takes a steeper orbit the higher they fly. `drift`
// moves each along its orbit, in degrees.
pub fn fleet_of(edit rng: Rng, count: Size, drift: F64 = 0.0) -> List<Orbit> {
  var orbits = List<Orbit>()
  for i in 0..count {
    km = equator_km + between(edit rng, 450.0, 700.0)
    orbits.push(Orbit(Elements {
      epoch: today - Duration.from_ms(rng.below(86_400_000)),
      semi_major_axis_km: km,
      eccentricity: between(edit rng, 0.0, 0.002),
      inclination: if i % 4 == 3 { 53.0 } else { (-(km / 12_352.0).pow(3.5)).acos().to_degrees() },
      ascending_node: between(edit rng, 0.0, 360.0),
      argument_of_perigee: between(edit rng, 0.0, 360.0),
      mean_anomaly: between(edit rng, 0.0, 360.0) + drift,
    }))
  }

  orbits
}

// Each site is within three degrees of one of 60 cities.
pub fn sites_of(edit rng: Rng, count: Size) -> List<Target> {
  var cities = List<(F64, F64)>(), sites = List<Target>()
  for _ in 0..60 {
    cities.push((between(edit rng, -40.0, 62.0), between(edit rng, -180.0, 180.0)))
  }

  for _ in 0..count {
    (north, east) = cities[rng.below(cities.size)]
    sites.push(
      Target(
        north + between(edit rng, -3.0, 3.0),
        east + between(edit rng, -3.0, 3.0),
        between(edit rng, 0.0, 1.0),
      )
    )
  }

  sites
}

fn search(orbits: [Orbit], sites: [Target], days: Int) -> List<Schedule> {
  schedules(orbits, sites, Limits(30.0, 10.0), Span(today, today + 24h * days))
}

pub fn mixed(digest: u64, n: Int) -> u64 {
  (digest ^ u64.wrap(n)).rotate_left(29) *% 0x9e3779b97f4a7c15
}

// The times go to standard error, so that the output is the same from run to run.
fn report(job: Str, found: [Schedule], took: Duration) {
  var times: u64 = 0, views: u64 = 0
  for schedule in found {
    times = mixed(times, schedule.longest_wait.start.micros())
    times = mixed(times, schedule.longest_wait.end.micros())
    for window in schedule.windows {
      for moment in [window.start, window.best, window.end] {
        times = mixed(times, moment.micros())
      }

      times = mixed(times, window.satellite)
      view = window.view
      for number in [view.tilt, view.elevation, view.sun, view.distance_km] {
        views = mixed(views, Int.wrap(number.bits()))
      }
    }
  }

  count = found.sum(schedule => schedule.windows.size)
  Console.print("{job}: {count.with_commas()} windows, times {times}, views {views}")
  Log.line("{job} took {took}")
}

fn main() {
  jobs = Env.args()
  var rng = random.new(1)
  orbits = fleet_of(edit rng, 200)
  sites = sites_of(edit rng, 100_000)

  if jobs.is_empty() or jobs.any(job => job == "fleet") {
    began = Clock.monotonic()
    found = search(orbits, sites[..20_000], 14)
    report("fleet", found, Clock.monotonic() - began)
  }

  if jobs.is_empty() or jobs.any(job => job == "survey") {
    began = Clock.monotonic()
    found = search(orbits[..6], sites, 30)
    report("survey", found, Clock.monotonic() - began)
  }

  if jobs.is_empty() or jobs.any(job => job == "quotes") {
    began = Clock.monotonic()
    found = sites[..50].flat_map(site => search(orbits, [site], 14))
    report("quotes", found, Clock.monotonic() - began)
  }
}
