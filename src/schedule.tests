import sim
import tasks
import ./orbit { Elements }
import ./view { view_at }

fn at(second: Int) -> Moment { Moment.from_seconds(second) }

// It hangs over longitude -100, where it's late afternoon.
fn hanging() -> Orbit {
  Orbit(Elements { epoch: at(0), semi_major_axis_km: 42_166.26, inclination: 0.0 })
}

data Proposal { satellite: Size, start: Int, end: Int, best: Int }

fn schedule_over(site: Target, limits: Limits, proposals: [Proposal]) -> Schedule {
  var scheduler = Scheduler(2, limits, Span(at(0), at(100)))
  scheduler.schedule_of(proposals.map(it => Window {
    satellite: it.satellite,
    start: at(it.start),
    end: at(it.end),
    best: at(it.best),
    view: view_at(hanging(), site, it.best),
  }))
}

// The limits allow any pass of either satellite.
fn schedule_for(passes: [Proposal]) -> Schedule {
  schedule_over(Target(0.0, -100.0), Limits(10.0, -90.0), passes)
}

fn pass(satellite: Size, start: Int, end: Int) -> Proposal {
  Proposal { satellite, start, end, best: start }
}

fn wait_for(passes: [Proposal]) -> (Int, Int) {
  wait = schedule_for(passes).longest_wait
  (wait.start.seconds(), wait.end.seconds())
}

test "windows are in order of their starts, and then of their satellites" {
  windows =
    schedule_for([pass(0, 20, 30), pass(0, 50, 60), pass(1, 10, 25), pass(1, 50, 55)]).windows
  expect windows.map(w => (w.start.seconds(), Int(w.satellite)))
    == [(10, 1), (20, 0), (50, 0), (50, 1)]
}

test "passes that come in reverse are put in order too" {
  ordered = List.filled_by(each(4, 100), i => pass(i % 2, i - i % 2, i - i % 2 + 1))
  expect schedule_for(ordered.reversed()).windows.map(w => (w.start.seconds(), w.satellite))
    == ordered.map(it => (it.start, it.satellite))
}

test "the longest wait may be before, between or after the windows" {
  expect wait_for([pass(0, 60, 70)]) == (0, 60)
  expect wait_for([pass(0, 10, 20), pass(1, 80, 90)]) == (20, 80)
  expect wait_for([pass(0, 10, 20)]) == (20, 100)
}

test "a site with no window waits the whole span, and one that's always covered doesn't wait" {
  expect wait_for([]) == (0, 100)
  expect wait_for([pass(0, 0, 40), pass(1, 40, 100)]) == (0, 0)
}

test "a short window inside a long one doesn't start a wait" {
  expect wait_for([pass(0, 0, 90), pass(1, 10, 20)]) == (90, 100)
}

test "the first of two equal waits is reported" {
  expect wait_for([pass(0, 40, 60)]) == (0, 40)
  expect wait_for([pass(0, 40, 50), pass(0, 90, 100)]) == (0, 40)
}

test "passes that overlap, touch, leave the span or miss their best moment are never offered" {
  overlapping = [pass(0, 10, 30), pass(0, each(20, 30), 40)]
  outside = [pass(0, 10, 30), pass(0, 90, 101)]
  without_best = [pass(0, 10, 30), Proposal { ..pass(0, 40, 50), best: 50 }]
  passes = each(overlapping, outside, without_best)
  sim.allow_panics(1)
  expect tasks.isolated(() => schedule_for(passes)) fails tasks.StopReport { .. }
}

test "a pass in the dark, or below the horizon, is never offered" {
  (site, limits) =
    each((Target(0.0, -100.0), Limits(10.0, 45.0)), (Target(0.0, 80.0), Limits(10.0, -90.0)))
  sim.allow_panics(1)
  expect tasks.isolated(() => schedule_over(site, limits, [
    pass(0, 10, 20),
  ])) fails tasks.StopReport { .. }
}
