// The terms of the claim on `schedules` that it leaves nothing out, and of the search's own.

part of search

// Whether the division has every satellite and target, and each pass that's handed back is offered.
pub spec fn offers_all_found(found: [Schedule], request: Request) -> Bool {
  Division(request) returns _
    and Division(request).covers(request)
    and Division(request).is_kept_by(found, request)
}

// Whether it leaves out no target and no satellite.
spec fn Division.covers(self, request: Request) -> Bool {
  (every origin in 0..request.targets.size { is_in_a_region(origin, @regions) })
    and every satellite in 0..request.orbits.size {
      @swept.has(satellite) or any squad in @squads { flies_in(satellite, squad) }
    }
}

spec fn flies_in(satellite: Int, cruises: [Cruise]) -> Bool {
  any cruise in cruises { cruise.satellite == satellite }
}

// Whether each schedule has all that this division finds for its target.
spec fn Division.is_kept_by(self, found: [Schedule], request: Request) -> Bool {
  sweep_all(@swept, request) returns _ and every origin, schedule in found {
    if is_in_a_region(origin, @regions) {
      @is_kept_for(origin, schedule.windows, sweep_all(@swept, request), request)
    }
  }
}

// Whether a target's windows have each pass that the sweep found for it, and the solver too.
spec fn Division.is_kept_for(
  self,
  origin: Int,
  windows: [Window],
  swept: [List<Swept>],
  request: Request,
) -> Bool {
  opaque

  has_swept(windows, origin, swept) and any region in @regions {
    any site in 0..region.origins.size {
      region.origins[site] == origin
        and every squad in @squads { has_solved(windows, site, squad, region, request) }
    }
  }
}

spec fn has_swept(windows: [Window], origin: Int, swept: [List<Swept>]) -> Bool {
  swept.is_empty()
    or (0 <= origin < swept.size and every pass in swept[origin] { has_run(windows, pass.run()) })
}

spec fn has_solved(
  windows: [Window],
  site: Int,
  squad: [Cruise],
  region: Region,
  request: Request,
) -> Bool {
  every run: Run {
    if is_solved(site, run, squad, region, request) { has_run(windows, run) }
  }
}

// Whether the solver finds this run for the region's site in this position.
spec fn is_solved(site: Int, run: Run, squad: [Cruise], region: Region, request: Request) -> Bool {
  opaque

  if solve(squad, region, request) returns solved { solved.1.has(site, run, solved.0) }
}

// Whether a schedule keeps the rules, and has only true views of this site.
spec fn is_right(found: Schedule, site: Target, request: Request) -> Bool {
  is_sound(found, request.limits, request.span)
    and every window in found.windows { has_true_view(window, request.orbits, site) }
}

// The same, for each of a region's sites.
spec fn are_right(batch: [Schedule], region: Region, request: Request) -> Bool {
  batch.size == region.origins.size and every k, origin in region.origins {
    origin < request.targets.size and is_right(batch[k], request.targets[origin], request)
  }
}

// Whether a region's schedules have each pass that was found for their sites.
spec fn have_all_found(
  batch: [Schedule],
  region: Region,
  squads: [List<Cruise>],
  swept: [List<Swept>],
  request: Request,
) -> Bool {
  batch.size == region.origins.size and every site, origin in region.origins {
    has_swept(batch[site].windows, origin, swept) and every squad in squads {
      has_solved(batch[site].windows, site, squad, region, request)
    }
  }
}

spec fn Swept.run(self) -> Run {
  Run { satellite: @satellite, start: @start, end: @end, best: @best }
}

// Whether the pass is in its target's list.
spec fn is_listed(pass: Pass, lists: [List<Swept>]) -> Bool {
  pass.site < lists.size and any it in lists[pass.site] { it.run() == pass.run() }
}
