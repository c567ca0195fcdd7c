// The terms in which each step of a search claims that it loses no pass.

import ../schedule { Window }

// One satellite's run of chances, in seconds since 1970. It stops just before `end`.
pub spec data Run { satellite: Int, start: Int, end: Int, best: Int }

// A second beyond either end of time counts as that end. No span reaches it.
pub spec fn is_at(moment: Moment, second: Int) -> Bool {
  moment.micros() == max(-(1 << 59), min(second * 1_000_000, 1 << 59))
}

pub spec fn Run.is_offered_by(self, window: Window) -> Bool {
  window.satellite == @satellite
    and is_at(window.start, @start)
    and is_at(window.end, @end)
    and is_at(window.best, @best)
}

pub spec fn has_run(windows: [Window], run: Run) -> Bool {
  opaque

  any window in windows { run.is_offered_by(window) }
}

// Whether the run is a window in its site's list.
pub spec fn is_offered(lists: [List<Window>], site: Int, run: Run) -> Bool {
  0 <= site < lists.size and has_run(lists[site], run)
}

pub spec fn has_all_runs(windows: [Window], before: [Window]) -> Bool {
  every run: Run {
    if has_run(before, run) { has_run(windows, run) }
  }
}

// Whether each site's list still has the runs that it had before.
pub spec fn have_all_runs(lists: [List<Window>], before: [List<Window>]) -> Bool {
  lists.size == before.size
    and every site in 0..lists.size { has_all_runs(lists[site], before[site]) }
}
