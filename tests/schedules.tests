import overpass { Elements, Limits, Orbit, Schedule, Span, look, schedules }
import random
import ./plain { Run, Site }
import ./samples { any_elements, any_site, between_or_end, site_under, target_of, today }
import ../src/vector { Vector }

data Job { fleet: List<Elements>, sites: List<Site>, limits: Limits, start: Moment, seconds: Int }

fn Job.run(self) -> List<Schedule> {
  span = Span(@start, @start + 1s * @seconds)
  schedules(@fleet.map(elements => Orbit(elements)), @sites.map(target_of), @limits, span)
}

fn Job.plain_runs(self, view_of: fn(Int, Moment) -> overpass.View) -> List<Run> {
  plain.runs(@fleet.size, @limits.max_tilt, @limits.min_sun, @start, @seconds, view_of)
}

// Returns the number of windows that were compared.
fn Job.expect_plain_answers(self) -> Int {
  tracks = @fleet.map(
    elements => List.filled_by(
      @seconds,
      second => plain.satellite_at(elements, @start + 1s * second),
    )
  )

  found = @run()
  for i, site in @sites {
    expected = @plain_runs(
      (satellite, now) => plain.view_from(tracks[satellite][(now - @start).seconds()], site, now)
    )
    expect found[i].windows.map(w => (Int(w.satellite), w.start, w.end))
      == expected.map(run => (run.satellite, run.start, run.end))

    wait = found[i].longest_wait
    expect (wait.start, wait.end) == plain.longest_wait(expected, @start, @seconds)

    // The two round differently, so where the tilt hardly moves they may pick different seconds.
    for k, window in found[i].windows {
      expect window.view.tilt.is_near(expected[k].tilt, 1e-7)
      there = tracks[window.satellite][(window.best - @start).seconds()]
      expect plain.view_from(there, site, window.best).tilt - expected[k].tilt < 1e-9
    }
  }

  found.sum(schedule => schedule.windows.size)
}

// `look` defines a chance, so against it there's no allowance for rounding.
fn Job.expect_exact_answers(self) -> Int {
  orbits = @fleet.map(elements => Orbit(elements))
  found = @run()
  for i, target in @sites.map(target_of) {
    expect found[i].windows.map(w => Run {
      satellite: w.satellite,
      start: w.start,
      end: w.end,
      best: w.best,
      tilt: w.view.tilt,
    }) == @plain_runs((satellite, now) => look(orbits[satellite], target, now))
  }

  found.sum(schedule => schedule.windows.size)
}

// Most of the sites lie near some satellite's track, so that a short span has windows.
fn any_job(seed: u64) -> Job {
  var rng = random.new(seed), fleet = List<Elements>(), sites = List<Site>()
  start = today + 1s * rng.below(40_000_000)
  seconds = rng.between(1, 700)
  for _ in 0..rng.between(1, 11) { fleet.push(any_elements(edit rng, start)) }
  sites.push(any_site(edit rng))
  for _ in 0..3 {
    [x, y, z] = plain.satellite_at(fleet[rng.below(fleet.size)], start + 1s * rng.below(seconds))
    sites.push(site_under(edit rng, Vector { x, y, z }))
  }

  limits = Limits(between_or_end(edit rng, 0.5, 90.0), between_or_end(edit rng, -90.0, 30.0))
  Job { fleet, sites, limits, start, seconds }
}

test "random fleets get the plain version's windows and waits" (seed: u64) {
  set_time_limit(120s)
  _ = any_job(seed).expect_plain_answers()
}

test "limits that cut through a pass get exactly the seconds that look allows" (seed: u64) {
  set_time_limit(120s)
  job = any_job(seed)
  found = Job { ..job, limits: Limits(90.0, -90.0) }.run()
  for schedule in found {
    window = schedule.windows.first() else continue

    // That window's best second is now right on both limits.
    expect Job { ..job, limits: Limits(window.view.tilt, window.view.sun) }.expect_exact_answers()
      > 0
    break
  }
}
