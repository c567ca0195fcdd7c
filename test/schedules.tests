import overpass { Elements, Limits, Orbit, Schedule, Span, Target, look, schedules }
import random
import time
import ./helpers/plain { Run, Site }
import ./helpers/samples {
  any_elements, any_site, between, between_or_end, low_elements, site_under, target_of, today,
}
import ../src/earth
import ../src/vector { Vector }

data Job { fleet: List<Elements>, sites: List<Site>, limits: Limits, start: Moment, seconds: Int }

fn Job.run(self) -> List<Schedule> {
  span = Span(@start, @start + 1s * @seconds)
  schedules(@fleet.map(elements => Orbit(elements)), @sites.map(target_of), @limits, span)
}

fn Job.plain_runs(self, view_of: fn(Int, Moment) -> overpass.View) -> List<Run> {
  plain.runs(@fleet.size, @limits.max_tilt, @limits.min_sun, @start, @seconds, view_of)
}

// Returns the number of windows that were compared.
fn Job.expect_plain_answers(self) -> Int {
  tracks = @fleet.map(
    elements => List.filled_by(
      @seconds,
      second => plain.satellite_at(elements, @start + 1s * second),
    )
  )

  found = @run()
  for i, site in @sites {
    expected = @plain_runs(
      (satellite, now) => plain.view_from(tracks[satellite][(now - @start).seconds()], site, now)
    )
    expect found[i].windows.map(w => (Int(w.satellite), w.start, w.end))
      == expected.map(run => (run.satellite, run.start, run.end))

    wait = found[i].longest_wait
    expect (wait.start, wait.end) == plain.longest_wait(expected, @start, @seconds)

    // The two round differently, so where the tilt hardly moves they may pick different seconds.
    for k, window in found[i].windows {
      expect window.view.tilt.is_near(expected[k].tilt, 1e-7)
      there = tracks[window.satellite][(window.best - @start).seconds()]
      expect plain.view_from(there, site, window.best).tilt - expected[k].tilt < 1e-9
    }
  }

  found.sum(schedule => schedule.windows.size)
}

// `look` defines a chance, so against it there's no allowance for rounding.
fn Job.expect_exact_answers(self) -> Int {
  orbits = @fleet.map(elements => Orbit(elements))
  found = @run()
  for i, target in @sites.map(target_of) {
    expect found[i].windows.map(w => Run {
      satellite: w.satellite,
      start: w.start,
      end: w.end,
      best: w.best,
      tilt: w.view.tilt,
    }) == @plain_runs((satellite, now) => look(orbits[satellite], target, now))
  }

  found.sum(schedule => schedule.windows.size)
}

fn any_job(seed: u64) -> Job { job_of(seed, any_elements) }

// Most of the sites lie near some satellite's track, so that a short span has windows.
fn job_of(seed: u64, elements_near: fn(edit random.Rng, Moment) -> Elements) -> Job {
  var rng = random.new(seed), fleet = List<Elements>(), sites = List<Site>()
  start = today + 1s * rng.below(40_000_000)
  seconds = rng.between(1, 700)
  for _ in 0..rng.between(1, 11) { fleet.push(elements_near(edit rng, start)) }
  sites.push(any_site(edit rng))
  for _ in 0..3 {
    [x, y, z] = plain.satellite_at(fleet[rng.below(fleet.size)], start + 1s * rng.below(seconds))
    sites.push(site_under(edit rng, Vector { x, y, z }))
  }

  limits = Limits(between_or_end(edit rng, 0.5, 90.0), between_or_end(edit rng, -90.0, 30.0))
  Job { fleet, sites, limits, start, seconds }
}

test "random fleets get the plain version's windows and waits" (seed: u64) {
  set_time_limit(120s)
  _ = any_job(seed).expect_plain_answers()
}

test "random low fleets get the plain version's windows and waits" (seed: u64) {
  set_time_limit(120s)
  _ = job_of(seed, low_elements).expect_plain_answers()
}

test "limits that cut through a pass get exactly the seconds that look allows" (seed: u64) {
  set_time_limit(120s)
  job = each(any_job(seed), job_of(seed, low_elements))
  found = Job { ..job, limits: Limits(90.0, -90.0) }.run()
  for schedule in found {
    window = schedule.windows.first() else continue

    // That window's best second is now right on both limits.
    expect Job { ..job, limits: Limits(window.view.tilt, window.view.sun) }.expect_exact_answers()
      > 0
    break
  }
}

// Its reach is then smaller than the error of the solver's polynomials, which is worst on an oval
// orbit and with a neighbor to lengthen the visit.
test "a camera that hardly tilts gets the one second in which it's right over a site" (seed: u64) {
  var rng = random.new(seed)
  for _ in 0..10 {
    elements = Elements {
      ..low_elements(edit rng, today),
      semi_major_axis_km: between(edit rng, 6850.0, 7200.0),
      eccentricity: between(edit rng, 0.03, 0.05),
    }

    [x, y, z] = plain.satellite_at(elements, today)
    north = (z / (1.0 - 1.0 / 298.257223563).powi(2)).atan2(x.hypot(y)).to_degrees()
    east = (y.atan2(x) - earth.rotation_at(today.seconds())).to_degrees()
    (orbit, site) = (Orbit(elements), Target(north, east))
    neighbor = Target(north, east + between(edit rng, -8.0, 8.0))
    limits = Limits(look(orbit, site, today).tilt, -90.0)
    expect limits.max_tilt < 1e-6

    found = schedules([orbit], [site, neighbor], limits, Span(today - 1m, today + 1m))
    expect found[0].windows.map(window => (window.start, window.end)) == [(today, today + 1s)]
  }
}

// A camera 500 km up, which is over latitude 0, longitude 0 at noon on the equinox.
const noon = time.parse("2027-03-20T12:07:30Z") else panic("not a time")

const camera = Elements {
  epoch: noon,
  semi_major_axis_km: 6878.137,
  inclination: 97.4,
  ascending_node: 359.6756,
}

const below = Site { latitude: 0.0, longitude: 0.0 }

fn around_noon() -> Job {
  Job {
    fleet: [camera],
    sites: [below],
    limits: Limits(30.0, 10.0),
    start: noon - 2m,
    seconds: 240,
  }
}

fn times(schedule: Schedule) -> List<(Int, Int, Int)> {
  schedule.windows.map(
    w => ((w.start - noon).seconds(), (w.best - noon).seconds(), (w.end - noon).seconds())
  )
}

// A tilt of 30 degrees reaches 293 km along the ground, which passes at 7.12 km a second.
test "a pass straight overhead has the window that's worked out by hand" {
  expect times(around_noon().run()[0]) == [(-41, 0, 42)]
}

test "a window of one second is found, wherever it falls in the span" {
  job = Job { ..around_noon(), limits: Limits(0.4, 10.0), start: noon - 1s * each(0..70) }
  expect times(job.run()[0]) == [(0, 0, 1)]
}

test "a window is cut at the ends of the span, and its best moment stays inside" {
  expect times(Job { ..around_noon(), start: noon + 10s, seconds: 5 }.run()[0]) == [(10, 10, 15)]
  expect times(Job { ..around_noon(), seconds: 100 }.run()[0]) == [(-41, -21, -20)]
}

test "twin satellites and repeated sites each get their own windows" {
  found =
    Job { ..around_noon(), fleet: List.filled(17, camera), sites: List.filled(33, below) }.run()
  expect found == List.filled(33, found[0])
  expect found[0].windows.map(window => Int(window.satellite)) == List.filled_by(17, i => Int(i))
}

test "no satellites, no sites or no time gives no windows" {
  expect Job { ..around_noon(), sites: [] }.run() == []
  job = each(Job { ..around_noon(), fleet: [] }, Job { ..around_noon(), start: noon, seconds: 0 })
  expect job.run()
    == [Schedule { windows: [], longest_wait: Span(job.start, job.start + 1s * job.seconds) }]
}

test "nothing is offered at night, or through the Earth" {
  half_way_round = Elements { ..camera, mean_anomaly: 180.0 }
  midnight = Site { latitude: 0.0, longitude: 180.0 }
  job = Job { ..around_noon(), fleet: [half_way_round], sites: [below, midnight] }
  expect job.run().map(schedule => schedule.windows.size) == [0, 0]
  expect Job { ..job, limits: Limits(30.0, -90.0) }.run().map(schedule => schedule.windows.size)
    == [0, 1]
}

test "with no limit on tilt, a window runs from horizon to horizon" {
  job = Job { ..around_noon(), limits: Limits(90.0, 10.0), start: noon - 10m, seconds: 1200 }
  expect job.expect_plain_answers() == 1
}

test "a satellite that hangs over a site offers it from dawn to dusk" {
  set_time_limit(120s)
  hanging = Elements { ..camera, semi_major_axis_km: 42_166.26, inclination: 0.0 }
  site = Site { latitude: 20.0, longitude: 10.0 }
  job = Job {
    ..around_noon(),
    fleet: [hanging],
    sites: [site],
    start: noon - 8h,
    seconds: 15 * 3600,
  }

  expect job.expect_exact_answers() == 1
  window = job.run()[0].windows[0]
  expect 10h + 30m < window.end - window.start < 10h + 40m
}

test "a search works at either end of time, however far that is from the epoch" {
  start = Moment.from_seconds(each(-576_460_752_303, 576_460_752_303 - 100))
  elements = Elements { ..camera, epoch: each(noon, start), semi_major_axis_km: 20_000.0 }
  sites = [-90.0, 90.0].map(latitude => Site { latitude, longitude: 0.0 })
    + [0.0, 120.0, 240.0].map(longitude => Site { latitude: 0.0, longitude })
  job = Job { fleet: [elements], sites, limits: Limits(90.0, -90.0), start, seconds: 100 }
  expect job.expect_exact_answers() > 0
}

test "a satellite that only just clears the horizon, or only just fails to, is judged exactly" {
  // This closes in on the longitude where the horizon is, at noon.
  var seen = 10.0, hidden = 40.0
  for _ in 0..60 {
    middle = (seen + hidden) / 2.0
    is_up = look(Orbit(camera), Target(0.0, middle), noon).elevation > 0.0
    if is_up { seen = middle } else { hidden = middle }
  }

  sites = [seen, hidden].map(longitude => Site { latitude: 0.0, longitude })
  job = Job { ..around_noon(), sites, limits: Limits(90.0, 10.0), start: noon, seconds: 1 }
  expect job.expect_exact_answers() == 1
}
