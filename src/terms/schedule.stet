// The terms of the claims on `schedules` about each site's windows and wait.

part of schedule

// Whether two windows of one satellite always have a gap between them.
pub spec fn are_apart(windows: [Window]) -> Bool {
  every j in 0..windows.size {
    every i in 0..j {
      if windows[i].satellite == windows[j].satellite {
        windows[i].end < windows[j].start or windows[j].end < windows[i].start
      }
    }
  }
}

// Whether the windows are in order of their starts, and then of their satellites.
pub spec fn are_sorted(windows: [Window]) -> Bool {
  every j in 0..windows.size {
    every i in 0..j { may_precede(windows[i], windows[j]) }
  }
}

spec fn may_precede(a: Window, b: Window) -> Bool {
  a.start < b.start or (a.start == b.start and a.satellite <= b.satellite)
}

pub spec fn is_inside(window: Window, span: Span) -> Bool {
  span.start <= window.start <= window.best < window.end <= span.end
}

pub spec fn is_allowed(view: View, limits: Limits) -> Bool {
  view.elevation > 0.0 and view.sun >= limits.min_sun and view.tilt <= limits.max_tilt
}

pub spec fn has_true_view(window: Window, orbits: [Orbit], target: Target) -> Bool {
  window.satellite < orbits.size
    and is_view(window.view, orbits[window.satellite], target, window.best.seconds())
}

// Whether each list only has true views of the site in its position.
pub spec fn have_true_views(lists: [List<Window>], orbits: [Orbit], sites: [Target]) -> Bool {
  lists.size == sites.size and every site, windows in lists {
    every window in windows { has_true_view(window, orbits, sites[site]) }
  }
}

// Whether no window has any of the time from `start` to `end`.
spec fn has_no_chance(windows: [Window], start: Moment, end: Moment) -> Bool {
  every window in windows { start == end or window.end <= start or end <= window.start }
}

// Whether a wait is shorter than the worst one, or is as long and doesn't come before it.
spec fn is_no_worse(start: Moment, end: Moment, worst_start: Moment, worst_end: Moment) -> Bool {
  end - start < worst_end - worst_start
    or (end - start == worst_end - worst_start and worst_start <= start)
}

// A site that's always covered has an empty wait, at the span's start.
pub spec fn is_longest_wait(wait: Span, windows: [Window], span: Span) -> Bool {
  span.start <= wait.start
    and wait.end <= span.end
    and has_no_chance(windows, wait.start, wait.end)
    and every start: Moment, end: Moment {
      if span.start <= start < end <= span.end and has_no_chance(windows, start, end) {
        is_no_worse(start, end, wait.start, wait.end)
      }
    }
    and (wait.start < wait.end or wait.start == span.start)
}

// Whether a schedule keeps every rule that doesn't depend on which site it's for.
pub spec fn is_sound(schedule: Schedule, limits: Limits, span: Span) -> Bool {
  are_sorted(schedule.windows)
    and are_apart(schedule.windows)
    and is_longest_wait(schedule.longest_wait, schedule.windows, span)
    and every window in schedule.windows {
      is_inside(window, span) and is_allowed(window.view, limits)
    }
}
