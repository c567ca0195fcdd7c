// Shares the search out among the processor's cores.
//
// Most satellites cruise, and their windows are solved for one region at a time. The rest are swept
// over all the sites first, in groups of up to eight.

import parallel
import ./almanac { Almanac }
import ./atlas { Atlas }
import ./crowd
import ./cruise { Cruise }
import ./findings { Findings, Request }
import ./lanes { lane_count }
import ./orbit { Orbit }
import ./region { Region, regions_of }
import ./schedule { Schedule, Scheduler, Window, has_true_view, have_true_views, is_sound }
import ./span { Span }
import ./sweep { sweep }
import ./target { Target }
import ./view { Limits }
import ./viewer { Pass }

// A larger region shares more work, but its lists no longer fit in the cache, and a few sites would
// leave cores with nothing to do.
fn region_size_for(site_count: Size) -> Size { (site_count / 16).clamp(128, 1024) }

pub fn search(orbits: [Orbit], targets: [Target], limits: Limits, span: Span) -> List<Schedule> {
  request = Request {
    orbits,
    targets,
    limits,
    start: span.start.seconds(),
    end: span.end.seconds(),
  }

  var cruises = List<Cruise>(), others = List<Size>()
  for satellite, orbit in orbits {
    if Cruise.of(satellite, orbit, limits, request.start, request.end) is some(cruise) {
      cruises.push(cruise)
    } else {
      others.push(satellite)
    }
  }

  search_by(cruises, others, request, span)
}

fn search_by(cruises: [Cruise], others: [Size], request: Request, span: Span) -> List<Schedule> {
  claim result.size == request.targets.size
  claim every i, found in result { is_right(found, request.targets[i], request, span) }

  swept = sweep_all(others, request)

  // The largest regions go first, so that the cores finish together.
  var regions = regions_of(request.targets, region_size_for(request.targets.size))
  regions.sort_by_int(region => -region.origins.size)
  almanac = almanac_for(regions, cruises, request)
  squads = squads_of(cruises, regions.size, request)
  found =
    parallel.map(regions, region => region_schedules(region, squads, swept, almanac, request, span))
  in_callers_order(found, regions, request, span)
}

// Whether a schedule keeps the rules, and has only true views of this site.
spec fn is_right(found: Schedule, site: Target, request: Request, span: Span) -> Bool {
  is_sound(found, request.limits, span)
    and every window in found.windows { has_true_view(window, request.orbits, site) }
}

// The same, for each of a region's sites.
spec fn are_right(batch: [Schedule], region: Region, request: Request, span: Span) -> Bool {
  batch.size == region.origins.size and every k, origin in region.origins {
    origin < request.targets.size and is_right(batch[k], request.targets[origin], request, span)
  }
}

// Returns a schedule for each of the region's sites.
fn region_schedules(
  region: Region,
  squads: [[Cruise]],
  swept: [List<List<Swept>>],
  almanac: Almanac,
  request: Request,
  span: Span,
) -> List<Schedule> {
  claim are_right(result, region, request, span)

  sites = region.origins.map(origin => request.targets[origin])
  var lists = fleet_windows(squads, region, sites, almanac, request)
  add_swept(swept, region, sites, request, edit lists)
  schedules_of(lists, request, span)
}

// Takes a list of schedules for each region.
fn in_callers_order(
  take found: List<List<Schedule>>,
  regions: [Region],
  request: Request,
  span: Span,
) -> List<Schedule> {
  proved require found.size == regions.size
  proved require every i, batch in found { are_right(batch, regions[i], request, span) }

  claim result.size == request.targets.size
  claim every i, schedule in result { is_right(schedule, request.targets[i], request, span) }

  var schedules = List.filled(request.targets.size, Schedule { windows: [], longest_wait: span })
  for i, batch in take found {
    for k, schedule in take batch { schedules[regions[i].origins[k]] = schedule }
  }

  schedules
}

// This comes to 100 MB. The rest of a longer search works out the sun as it goes.
const max_almanac_seconds = 1 << 22

// An almanac is only worth its time and memory if most of it will be read several times.
fn almanac_for(regions: [Region], cruises: [Cruise], request: Request) -> Almanac {
  total_reach = cruises.sum(cruise => cruise.reach)
  lit_share = (1.0 - request.limits.min_sun.to_radians().sin()) / 2.0
  demand = regions.sum(region => crowd.time_over(region, total_reach, cruises.size))
  if demand * lit_share < 3.0 { return Almanac.blank() }
  Almanac(request.start, min(request.end, request.start + max_almanac_seconds))
}

const max_squads = 16

// A few regions can't keep the cores busy, so then the fleet is divided too, unless the whole
// search is quicker than waking a core.
fn squads_of(cruises: [Cruise], region_count: Size, request: Request) -> List<[Cruise]> {
  satellite_days = F64(cruises.size) * F64(request.end - request.start) / 86_400.0
  if region_count > 2 or satellite_days < 400.0 { return [cruises] }
  cruises.chunks(cruises.size.ceil_div(max_squads).round_up(lane_count)).list()
}

// Returns a list for each of the region's sites, which is very nearly in order.
fn cruise_windows(
  squad: [Cruise],
  region: Region,
  sites: [Target],
  almanac: Almanac,
  request: Request,
) -> List<List<Window>> {
  claim have_true_views(result, request.orbits, sites)

  cruises = squad.filter(cruise => cruise.may_reach(region))
  findings = Findings(cruises, region, request)
  var lists = findings.counts(region)[..sites.size].map(count => {
    var windows = List<Window>()
    windows.reserve_exact(count)
    windows
  })

  if crowd.is_dense(region) {
    crowd.add_windows(findings, cruises, sites, request.orbits, almanac, edit lists)
  } else {
    viewer.add_windows(findings.passes(cruises), request.orbits, sites, edit lists)
  }

  lists
}

// Does the same for all the squads.
fn fleet_windows(
  squads: [[Cruise]],
  region: Region,
  sites: [Target],
  almanac: Almanac,
  request: Request,
) -> List<List<Window>> {
  claim have_true_views(result, request.orbits, sites)

  if squads.size == 1 {
    return cruise_windows(squads[0], region, sites, almanac, request)
  }

  found = parallel.map(squads, squad => cruise_windows(squad, region, sites, almanac, request))
  List.filled_by(sites.size, site => joined(found, site, sites, request.orbits))
}

// Takes a list for each squad and each site, and returns all of one site's windows.
fn joined(
  squads: [List<List<Window>>],
  site: Size,
  sites: [Target],
  orbits: [Orbit],
) -> List<Window> {
  claim if site < sites.size and every lists in squads { have_true_views(lists, orbits, sites) } {
    every window in result { has_true_view(window, orbits, sites[site]) }
  }

  var windows = List<Window>()
  windows.reserve_exact(squads.sum(lists => lists[site].size))
  for lists in squads { windows.extend(lists[site]) }
  windows
}

fn add_swept(
  swept: [List<List<Swept>>],
  region: Region,
  sites: [Target],
  request: Request,
  edit lists: [List<Window>],
) {
  claim if have_true_views(old lists, request.orbits, sites) {
    have_true_views(lists, request.orbits, sites)
  }

  if swept.is_empty() { return }
  var passes = List<Pass>()
  for site, origin in region.origins {
    passes.clear()
    for group in swept {
      for pass in group[origin] {
        passes.push(Pass {
          site,
          satellite: pass.satellite,
          start: pass.start,
          end: pass.end,
          best: pass.best,
        })
      }
    }

    lists[site].reserve_exact(passes.size)
    viewer.add_windows(passes, request.orbits, sites, edit lists)
  }
}

fn schedules_of(take lists: List<List<Window>>, request: Request, span: Span) -> List<Schedule> {
  claim result.size == (old lists).size
  claim every site, found in result {
    is_sound(found, request.limits, span) and is_permutation(found.windows, (old lists)[site])
  }

  var scheduler = Scheduler(request.orbits.size, request.limits, span), schedules = List<Schedule>()
  schedules.reserve_exact(lists.size)
  for site in 0..lists.size {
    windows = lists[site].take()
    schedules.push(scheduler.schedule_of(windows, lists[min(site + 1, lists.size - 1)]))
  }

  schedules
}

// A pass that the sweep found, in seconds since 1970.
data Swept { satellite: Size, start: Int, end: Int, best: Int }

const min_groups = 4

// Returns a list of passes for each group of satellites and each target.
fn sweep_all(satellites: [Size], request: Request) -> List<List<List<Swept>>> {
  if satellites.is_empty() { return [] }
  sites = Atlas(request.targets)

  // Grading takes far longer than Kepler's equation, so a small fleet leaves lanes empty, not
  // cores.
  group_size = min(satellites.size.ceil_div(min_groups), lane_count)
  parallel.map(satellites.chunks(group_size).list(), group => {
    orbits = group.map(satellite => request.orbits[satellite])
    var passes = List.filled(sites.targets.size, List<Swept>())
    for lane, sightings in sweep(orbits, sites, request.limits, request.start, request.end) {
      for seen in sightings {
        pass = Swept {
          satellite: group[lane],
          start: seen.start,
          end: seen.end,
          best: seen.best.second,
        }

        passes[sites.origins[seen.place]].push(pass)
      }
    }

    passes
  })
}
