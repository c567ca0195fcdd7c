// What a customer is told about one site. The search only proposes passes, and each is checked here
// before it's offered as a window.

part terms/schedule

import ./orbit { Orbit }
import ./span { Span }
import ./target { Target }
import ./terms/runs { Run, has_run, have_all_runs }
import ./view { Limits, View, is_view }

// A run of seconds in which one satellite can photograph the site. It includes `start`, and stops
// just before `end`.
pub data Window {
  satellite: Size,  // This is a position in the list of orbits.
  start: Moment,
  end: Moment,
  best: Moment,  // This is the second with the least tilt, or the first of them if several tie.
  view: View,    // This is at `best`.
}

pub data Schedule {
  // These are in order of their starts, and then of their satellites.
  windows: List<Window>,
  // The longest stretch with no window from any satellite, or the first of them if several tie. It
  // may be the one before the first window or the one after the last.
  longest_wait: Span,
}

pub inline fn add_window(edit lists: [List<Window>], site: Int, window: Window) {
  claim 0 <= site < lists.size and have_all_runs(lists, old lists)
  claim every run: Run {
    if run.is_offered_by(window) { has_run(lists[site], run) }
  }

  lists[site].push(window)
}

// Makes schedules one after another, in the same scratch space.
pub type Scheduler {
  pub readonly limits: Limits,
  pub readonly span: Span,
  // The end of each satellite's latest window, in microseconds. It's `no_end` between schedules.
  ends: List<Int>,
}

const no_end = Int.min_value()

pub fn Scheduler.new(satellite_count: Size, limits: Limits, span: Span) -> Scheduler {
  Scheduler { limits, span, ends: List.filled(satellite_count, no_end) }
}

// Takes the windows in any order, though it's fastest if they're nearly in order of their starts.
// Panics if one of them breaks a rule, since only a bug in the search could cause that. The
// `upcoming` windows are only fetched into the cache meanwhile, for the next call.
pub fn Scheduler.schedule_of(
  edit self,
  take windows: List<Window>,
  upcoming: [Window] = [],
) -> Schedule {
  // No window is lost, changed or made up.
  claim is_permutation(result.windows, old windows)
  claim are_sorted(result.windows) and are_apart(result.windows)
  claim every window in result.windows {
    is_inside(window, @span) and is_allowed(window.view, @limits)
  }

  claim is_longest_wait(result.longest_wait, result.windows, @span)

  put_in_order(edit windows)
  longest_wait = checked_wait(windows, @limits, @span, edit @ends, upcoming)
  forget(windows, edit @ends)
  Schedule { windows, longest_wait }
}

fn put_in_order(edit windows: [Window]) {
  claim are_sorted(windows) and is_permutation(windows, old windows)

  if not nudge_into_order(edit windows) {
    windows.sort_by(window => (window.start, window.satellite))
  }
}

// This is an insertion sort, which gives up and returns false once a full sort would be faster.
fn nudge_into_order(edit windows: [Window]) -> Bool {
  claim if result { are_sorted(windows) }
  claim is_permutation(windows, old windows)

  var swaps = 0
  for next in 1..windows.size {
    if windows[next - 1].start < windows[next].start { continue }
    var at = next
    while at > 0 and comes_before(windows[at], windows[at - 1]) {
      invariant every j in 0..next + 1 {
        every i in 0..j { j == at or may_precede(windows[i], windows[j]) }
      }

      windows.swap(at - 1, at)
      at -= 1
      swaps += 1
    }

    if swaps > 8 * next { return false }
  }

  true
}

inline fn comes_before(a: Window, b: Window) -> Bool {
  a.start < b.start or (a.start == b.start and a.satellite < b.satellite)
}

fn forget(windows: [Window], edit ends: [Int]) {
  if ends.size <= 4 * windows.size {
    ends.fill(no_end)
  } else {
    for window in windows { ends[window.satellite] = no_end }
  }
}

// Checks the windows and returns the longest wait, in one pass over them.
fn checked_wait(
  windows: [Window],
  limits: Limits,
  span: Span,
  edit ends: [Int],
  upcoming: [Window],
) -> Span {
  proved require are_sorted(windows)

  claim every window in windows { is_inside(window, span) and is_allowed(window.view, limits) }
  claim are_apart(windows)
  claim is_longest_wait(result, windows, span)

  var wait_start = span.start, wait_end = span.start, waited = 0, covered_to = span.start
  for i, window in windows {
    invariant every k in 0..i {
      windows[k].satellite < ends.size and windows[k].end.micros() <= ends[windows[k].satellite]
    }

    invariant waited == wait_end.micros() - wait_start.micros()
    invariant span.start <= wait_start <= wait_end <= covered_to <= span.end

    // The longest wait so far is a real one, since no later window starts before it ends.
    invariant has_no_chance(windows, wait_start, wait_end)

    // No wait that starts before `covered_to` beats the longest so far.
    invariant every start: Moment, end: Moment {
      if span.start <= start < end and start < covered_to and has_no_chance(windows, start, end) {
        is_no_worse(start, end, wait_start, wait_end)
      }
    }

    upcoming.prefetch(i)
    if not (span.start <= window.start <= window.best < window.end <= span.end) {
      panic("the search proposed a pass whose times are out of order")
    }

    if not limits.allow(window.view) {
      panic("the search proposed a moment that the limits don't allow")
    }

    if window.start.micros() <= ends[window.satellite] {
      panic("the search proposed passes that overlap")
    }

    ends[window.satellite] = window.end.micros()

    if window.start.micros() - covered_to.micros() > waited {
      (wait_start, wait_end) = (covered_to, window.start)
      waited = wait_end.micros() - wait_start.micros()
    }

    // A later window may end sooner, if it's another satellite's.
    covered_to = max(covered_to, window.end)
  }

  if span.end.micros() - covered_to.micros() > waited {
    Span.between(covered_to, span.end)
  } else {
    Span.between(wait_start, wait_end)
  }
}
