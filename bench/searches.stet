// Times an imagery company's searches for one day: searches [fleet | survey | quotes].
//
// Each job prints a digest of all that it found, so that two builds can be compared.

import overpass { Limits, Orbit, Schedule, Span, Target, schedules }
import random
import ../test/helpers/samples { today }
import ../test/helpers/workloads { fleet_of, mixed, sites_of }

fn search(orbits: [Orbit], sites: [Target], days: Int) -> List<Schedule> {
  schedules(orbits, sites, Limits(30.0, 10.0), Span(today, today + 24h * days))
}

// The times go to standard error, so that the output is the same from run to run.
fn report(job: Str, found: [Schedule], took: Duration) {
  var times: u64 = 0, views: u64 = 0
  for schedule in found {
    times = mixed(times, schedule.longest_wait.start.micros())
    times = mixed(times, schedule.longest_wait.end.micros())
    for window in schedule.windows {
      for moment in [window.start, window.best, window.end] {
        times = mixed(times, moment.micros())
      }

      times = mixed(times, window.satellite)
      view = window.view
      for number in [view.tilt, view.elevation, view.sun, view.distance_km] {
        views = mixed(views, Int.wrap(number.bits()))
      }
    }
  }

  count = found.sum(schedule => schedule.windows.size)
  Console.print("{job}: {count.with_commas()} windows, times {times}, views {views}")
  Log.line("{job} took {took}")
}

fn main() {
  jobs = Env.args()
  var rng = random.new(1)
  orbits = fleet_of(edit rng, 200)
  sites = sites_of(edit rng, 100_000)

  if jobs.is_empty() or jobs.any(job => job == "fleet") {
    began = Clock.monotonic()
    found = search(orbits, sites[..20_000], 14)
    report("fleet", found, Clock.monotonic() - began)
  }

  if jobs.is_empty() or jobs.any(job => job == "survey") {
    began = Clock.monotonic()
    found = search(orbits[..6], sites, 30)
    report("survey", found, Clock.monotonic() - began)
  }

  if jobs.is_empty() or jobs.any(job => job == "quotes") {
    began = Clock.monotonic()
    found = sites[..50].flat_map(site => search(orbits, [site], 14))
    report("quotes", found, Clock.monotonic() - began)
  }
}
