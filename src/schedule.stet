// What a customer is told about one site. The search only proposes passes, and each is checked here
// before it's offered as a window.

import ./orbit { Orbit }
import ./span { Span }
import ./target { Target }
import ./view { Limits, View, view_at }

// A run of seconds in which one satellite can photograph the site. It includes `start`, and stops
// just before `end`.
pub data Window {
  satellite: Size,  // This is a position in the list of orbits.
  start: Moment,
  end: Moment,
  best: Moment,  // This is the second with the least tilt, or the first of them if several tie.
  view: View,    // This is at `best`.
}

pub data Schedule {
  // These are in order of their starts, and then of their satellites.
  windows: List<Window>,
  // The longest stretch with no window from any satellite, or the first of them if several tie. It
  // may be the one before the first window or the one after the last.
  longest_wait: Span,
}

// A window as the search proposes it, in seconds since 1970.
pub data Pass { satellite: Size, start: Int, end: Int, best: Int }

// Whether two windows of one satellite always have a gap between them.
pub spec fn are_apart(windows: [Window]) -> Bool {
  every j in 0..windows.size {
    every i in 0..j {
      if windows[i].satellite == windows[j].satellite {
        windows[i].end < windows[j].start or windows[j].end < windows[i].start
      }
    }
  }
}

pub spec fn are_sorted(windows: [Window]) -> Bool {
  every j in 0..windows.size {
    every i in 0..j { windows[i].start <= windows[j].start }
  }
}

pub spec fn is_inside(window: Window, span: Span) -> Bool {
  span.start <= window.start <= window.best < window.end <= span.end
}

pub spec fn is_good_at_best(
  window: Window,
  orbits: [Orbit],
  target: Target,
  limits: Limits,
) -> Bool {
  window.satellite < orbits.size
    and identical(window.view, view_at(orbits[window.satellite], target, window.best.seconds()))
    and window.view.elevation > 0.0
    and window.view.sun >= limits.min_sun
    and window.view.tilt <= limits.max_tilt
}

// Whether no window has any of the time from `start` to `end`.
spec fn has_no_chance(windows: [Window], start: Moment, end: Moment) -> Bool {
  every window in windows { start == end or window.end <= start or end <= window.start }
}

pub spec fn is_longest_wait(wait: Span, windows: [Window], span: Span) -> Bool {
  span.start <= wait.start
    and wait.end <= span.end
    and has_no_chance(windows, wait.start, wait.end)
    and every start: Moment, end: Moment {
      if span.start <= start < end <= span.end and has_no_chance(windows, start, end) {
        end - start <= wait.end - wait.start
      }
    }
}

// Takes the passes in order of satellite, and then of time. Panics if one of them breaks a rule,
// since only a bug in the search could cause that.
pub fn schedule_of(
  passes: [Pass],
  orbits: [Orbit],
  target: Target,
  limits: Limits,
  span: Span,
) -> Schedule {
  claim result.windows.size == passes.size
  claim are_sorted(result.windows) and are_apart(result.windows)
  claim every window in result.windows { is_inside(window, span) }
  claim every window in result.windows { is_good_at_best(window, orbits, target, limits) }
  claim is_longest_wait(result.longest_wait, result.windows, span)

  var windows = passes.map(pass => checked_window(pass, orbits, target, limits, span))
  check_apart(windows)
  windows.sort_by_int(window => window.start.micros())
  longest_wait = longest_wait_among(windows, span)
  Schedule { windows, longest_wait }
}

// Takes the windows in order of satellite, and then of time, so it only has to compare neighbors.
fn check_apart(windows: [Window]) {
  proved require every window in windows { window.start < window.end }

  claim are_apart(windows)

  for at in 1..windows.size {
    invariant every i in 0..at - 1 {
      windows[i].satellite < windows[at - 1].satellite
        or (windows[i].satellite == windows[at - 1].satellite
          and windows[i].end < windows[at - 1].start)
    }

    (a, b) = (windows[at - 1], windows[at])
    if not (a.satellite < b.satellite or (a.satellite == b.satellite and a.end < b.start)) {
      panic("the search proposed passes that overlap or are out of order")
    }
  }
}

fn checked_window(
  pass: Pass,
  orbits: [Orbit],
  target: Target,
  limits: Limits,
  span: Span,
) -> Window {
  claim is_inside(result, span) and is_good_at_best(result, orbits, target, limits)

  (start, end) = (Moment.from_seconds(pass.start), Moment.from_seconds(pass.end))
  best = Moment.from_seconds(pass.best)
  if not (span.start <= start <= best < end <= span.end) {
    panic("the search proposed a pass whose times are out of order")
  }

  view = view_at(orbits[pass.satellite], target, best.seconds())
  if not limits.allow(view) {
    panic("the search proposed a moment that the limits don't allow")
  }

  Window { satellite: pass.satellite, start, end, best, view }
}

fn longest_wait_among(windows: [Window], span: Span) -> Span {
  proved require are_sorted(windows), every window in windows { is_inside(window, span) }

  claim is_longest_wait(result, windows, span)

  var longest = Span.between(span.start, span.start), covered_to = span.start
  for window in windows {
    // No wait that starts before `covered_to` is longer than the longest so far.
    invariant every start: Moment, end: Moment {
      if span.start <= start < end and start < covered_to and has_no_chance(windows, start, end) {
        end - start <= longest.end - longest.start
      }
    }

    if window.start - covered_to > longest.duration() {
      longest = Span.between(covered_to, window.start)
    }

    // A later window may end sooner, if it's another satellite's.
    covered_to = max(covered_to, window.end)
  }

  if span.end - covered_to > longest.duration() {
    Span.between(covered_to, span.end)
  } else {
    longest
  }
}
