// Shares the search out among the processor's cores.
//
// Most satellites cruise, and their windows are solved for one region at a time. The rest are swept
// over all the sites first, in groups of up to eight.

part terms/search

import parallel
import ./almanac { Almanac }
import ./atlas { Atlas }
import ./crowd
import ./cruise { Cruise }
import ./findings { Findings, Request }
import ./lanes { lane_count }
import ./orbit { Orbit }
import ./region { Region, is_in_a_region, regions_of }
import ./schedule { Schedule, Scheduler, Window, has_true_view, have_true_views, is_sound }
import ./span { Span }
import ./sweep { sweep }
import ./target { Target }
import ./terms/runs { Run, has_all_runs, has_run, have_all_runs }
import ./view { Limits }
import ./viewer { Pass, add_pass, has_pass }

pub fn search(orbits: [Orbit], targets: [Target], limits: Limits, span: Span) -> List<Schedule> {
  request = Request { orbits, targets, limits, span }
  carry_out(Division(request), request)
}

// How the work is divided. Each satellite is either in a squad, or among those that are swept.
type Division {
  regions: List<Region>,
  squads: List<List<Cruise>>,
  swept: List<Size>,
  almanac: Almanac,
}

// A larger region shares more work, but its lists no longer fit in the cache, and a few sites would
// leave cores with nothing to do.
fn region_size_for(site_count: Size) -> Size { (site_count / 16).clamp(128, 1024) }

fn Division.new(request: Request) -> Division {
  claim result.covers(request)

  var cruises = List<Cruise>(), swept = List<Size>()
  for satellite, orbit in request.orbits {
    invariant every done in 0..satellite { swept.has(done) or flies_in(done, cruises) }

    if Cruise.of(satellite, orbit, request.limits, request.start(), request.end()) is some(cruise) {
      cruises.push(cruise)
    } else {
      swept.push(satellite)
    }
  }

  // The largest regions go first, so that the cores finish together.
  var regions = regions_of(request.targets, region_size_for(request.targets.size))
  regions.sort_by_int(region => -region.origins.size)
  squads = squads_of(cruises, regions.size, request)
  almanac = almanac_for(regions, cruises, request)
  Division { regions, squads, swept, almanac }
}

fn carry_out(division: Division, request: Request) -> List<Schedule> {
  claim result.size == request.targets.size
  claim every i, found in result { is_right(found, request.targets[i], request) }
  claim division.is_kept_by(result, request)

  swept = sweep_all(division.swept, request)
  found =
    parallel.map(division.regions, region => region_schedules(region, division, swept, request))
  in_callers_order(found, division, swept, request)
}

// Returns a schedule for each of the region's sites.
fn region_schedules(
  region: Region,
  division: Division,
  swept: [List<Swept>],
  request: Request,
) -> List<Schedule> {
  claim are_right(result, region, request)
  claim have_all_found(result, region, division.squads, swept, request)

  sites = region.origins.map(origin => request.targets[origin])
  var lists = fleet_windows(division.squads, region, sites, division.almanac, request)
  add_swept(swept, region, sites, request, edit lists)
  schedules_of(lists, request)
}

// Takes a list of schedules for each region.
fn in_callers_order(
  take found: List<List<Schedule>>,
  division: Division,
  swept: [List<Swept>],
  request: Request,
) -> List<Schedule> {
  spec regions = division.regions
  proved require found.size == regions.size
  proved require every i, batch in found {
    are_right(batch, regions[i], request)
      and have_all_found(batch, regions[i], division.squads, swept, request)
  }

  claim result.size == request.targets.size
  claim every i, schedule in result { is_right(schedule, request.targets[i], request) }
  claim every origin, schedule in result {
    if is_in_a_region(origin, regions) {
      division.is_kept_for(origin, schedule.windows, swept, request)
    }
  }

  var schedules =
    List.filled(request.targets.size, Schedule { windows: [], longest_wait: request.span })
  for i, batch in take found {
    invariant every done in 0..i {
      every origin in regions[done].origins {
        origin < schedules.size
          and division.is_kept_for(origin, schedules[origin].windows, swept, request)
      }
    }

    for k, schedule in take batch {
      invariant every done in 0..i {
        every origin in regions[done].origins {
          origin < schedules.size
            and division.is_kept_for(origin, schedules[origin].windows, swept, request)
        }
      }

      invariant every done in 0..k {
        origin = regions[i].origins[done]
        origin < schedules.size
          and division.is_kept_for(origin, schedules[origin].windows, swept, request)
      }

      prove division.is_kept_for(regions[i].origins[k], schedule.windows, swept, request)
      schedules[division.regions[i].origins[k]] = schedule
    }
  }

  schedules
}

// This comes to 100 MB. The rest of a longer search works out the sun as it goes.
const max_almanac_seconds = 1 << 22

// An almanac is only worth its time and memory if most of it will be read several times.
fn almanac_for(regions: [Region], cruises: [Cruise], request: Request) -> Almanac {
  total_reach = cruises.sum(cruise => cruise.reach)
  lit_share = (1.0 - request.limits.min_sun.to_radians().sin()) / 2.0
  demand = regions.sum(region => crowd.time_over(region, total_reach, cruises.size))
  if demand * lit_share < 3.0 { return Almanac.blank() }
  Almanac(request.start(), min(request.end(), request.start() + max_almanac_seconds))
}

const max_squads = 16

// A few regions can't keep the cores busy, so then the fleet is divided too, unless the whole
// search is quicker than waking a core.
fn squads_of(cruises: [Cruise], region_count: Size, request: Request) -> List<List<Cruise>> {
  claim every cruise in cruises {
    any squad in result { flies_in(cruise.satellite, squad) }
  }

  satellite_days = F64(cruises.size) * F64(request.end() - request.start()) / 86_400.0
  if region_count > 2 or satellite_days < 400.0 { return [cruises] }
  size = cruises.size.ceil_div(max_squads).round_up(lane_count)
  var squads = List<List<Cruise>>()
  for first in 0..cruises.size by size { squads.push(cruises[first..].first_items(size)) }

  squads
}

// Returns the squad's satellites that may reach the region, and what they find there.
fn solve(squad: [Cruise], region: Region, request: Request) -> (List<Cruise>, Findings) {
  cruises = squad.filter(cruise => cruise.may_reach(region))
  findings = Findings(cruises, region, request)
  (cruises, findings)
}

// Returns a list for each of the region's sites, which is very nearly in order.
fn cruise_windows(
  squad: [Cruise],
  region: Region,
  sites: [Target],
  almanac: Almanac,
  request: Request,
) -> List<List<Window>> {
  claim have_true_views(result, request.orbits, sites)
  claim every site, windows in result { has_solved(windows, site, squad, region, request) }

  (cruises, findings) = solve(squad, region, request)
  var lists = findings.counts(region)[..sites.size].map(count => {
    var windows = List<Window>()
    windows.reserve_exact(count)
    windows
  })

  if crowd.is_dense(region) {
    crowd.add_windows(findings, cruises, sites, request.orbits, almanac, edit lists)
  } else {
    viewer.add_windows(findings.passes(cruises), request.orbits, sites, edit lists)
  }

  lists
}

// Does the same for all the squads.
fn fleet_windows(
  squads: [List<Cruise>],
  region: Region,
  sites: [Target],
  almanac: Almanac,
  request: Request,
) -> List<List<Window>> {
  claim have_true_views(result, request.orbits, sites)
  claim every site, windows in result {
    every squad in squads { has_solved(windows, site, squad, region, request) }
  }

  if squads.size == 1 {
    return cruise_windows(squads[0], region, sites, almanac, request)
  }

  found = parallel.map(squads, squad => cruise_windows(squad, region, sites, almanac, request))
  List.filled_by(sites.size, site => joined(found, site, sites, request.orbits))
}

// Takes a list for each squad and each site, and returns all of one site's windows.
fn joined(
  squads: [List<List<Window>>],
  site: Size,
  sites: [Target],
  orbits: [Orbit],
) -> List<Window> {
  claim if site < sites.size and every lists in squads { have_true_views(lists, orbits, sites) } {
    every window in result { has_true_view(window, orbits, sites[site]) }
  }

  claim every lists in squads { site < lists.size and has_all_runs(result, lists[site]) }

  var windows = List<Window>()
  windows.reserve_exact(squads.sum(lists => lists[site].size))
  for lists in squads { windows.extend(lists[site]) }

  windows
}

fn add_swept(
  swept: [List<Swept>],
  region: Region,
  sites: [Target],
  request: Request,
  edit lists: [List<Window>],
) {
  proved require lists.size == region.origins.size

  claim if have_true_views(old lists, request.orbits, sites) {
    have_true_views(lists, request.orbits, sites)
  }

  claim have_all_runs(lists, old lists)
  claim every site, origin in region.origins {
    site < lists.size and has_swept(lists[site], origin, swept)
  }

  if swept.is_empty() { return }
  var passes = List<Pass>()
  for site, origin in region.origins {
    invariant every done in 0..site { has_swept(lists[done], region.origins[done], swept) }

    list_swept(swept, origin, site, edit passes)
    lists[site].reserve_exact(passes.size)
    viewer.add_windows(passes, request.orbits, sites, edit lists)
  }
}

// Fills `passes` with those of the target at `origin`, which is its region's `site`.
inline fn list_swept(swept: [List<Swept>], origin: Size, site: Size, edit passes: List<Pass>) {
  claim origin < swept.size and every pass in swept[origin] { has_pass(passes, site, pass.run()) }

  passes.clear()
  for pass in swept[origin] {
    add_pass(edit passes, Pass {
      site,
      satellite: pass.satellite,
      start: pass.start,
      end: pass.end,
      best: pass.best,
    })
  }
}

fn schedules_of(take lists: List<List<Window>>, request: Request) -> List<Schedule> {
  claim result.size == (old lists).size
  claim every site, found in result {
    is_sound(found, request.limits, request.span)
      and is_permutation(found.windows, (old lists)[site])
  }

  claim every site, found in result { has_all_runs(found.windows, (old lists)[site]) }

  var scheduler = Scheduler(request.orbits.size, request.limits, request.span)
  var schedules = List<Schedule>()
  schedules.reserve_exact(lists.size)
  for site in 0..lists.size {
    windows = lists[site].take()
    schedules.push(scheduler.schedule_of(windows, lists[min(site + 1, lists.size - 1)]))
  }

  schedules
}

// A pass that the sweep found, in seconds since 1970. Unlike a `Pass` it has no site, since it's
// kept in its target's own list. A search holds all of these until it ends, so that saves a fifth
// of their memory.
data Swept { satellite: Size, start: Int, end: Int, best: Int }

const min_groups = 4

// Returns a list of passes for each target, or no lists if there's nothing to sweep.
fn sweep_all(satellites: [Size], request: Request) -> List<List<Swept>> {
  if satellites.is_empty() { return [] }
  by_target(sweep_groups(satellites, request), request.targets.size)
}

// Returns a list of passes for each group of satellites. Their sites are the targets' positions.
fn sweep_groups(satellites: [Size], request: Request) -> List<List<Pass>> {
  sites = Atlas(request.targets)

  // Grading takes far longer than Kepler's equation, so a small fleet leaves lanes empty, not
  // cores.
  group_size = min(satellites.size.ceil_div(min_groups), lane_count)
  parallel.map(satellites.chunks(group_size).list(), group => {
    orbits = group.map(satellite => request.orbits[satellite])
    found = sweep(orbits, sites, request.limits, request.start(), request.end())
    var passes = List<Pass>()
    passes.reserve_exact(found.sum(sightings => sightings.size))
    for lane, sightings in found {
      for seen in sightings {
        passes.push(Pass {
          site: sites.origins[seen.place],
          satellite: group[lane],
          start: seen.start,
          end: seen.end,
          best: seen.best.second,
        })
      }
    }

    passes
  })
}

fn by_target(take groups: List<List<Pass>>, target_count: Size) -> List<List<Swept>> {
  // Each pass ends up in its own target's list.
  claim result.size == target_count
  claim every passes in old groups {
    every pass in passes { is_listed(pass, result) }
  }

  var lists = List.filled(target_count, List<Swept>())
  for passes in take groups {
    for pass in passes {
      Pass { site, satellite, start, end, best } = pass
      lists[site].push(Swept { satellite, start, end, best })
    }
  }

  lists
}
