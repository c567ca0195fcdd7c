// Shares the search out among the processor's cores.
//
// Most satellites cruise, and their windows are solved for one region at a time. The rest are swept
// over all the sites first, in groups of eight.

import parallel
import ./almanac { Almanac }
import ./atlas { Atlas }
import ./crowd
import ./cruise { Cruise }
import ./findings { Findings, Request }
import ./lanes { lane_count }
import ./orbit { Orbit }
import ./region { Region, regions_of }
import ./schedule { Schedule, Scheduler, Window }
import ./span { Span }
import ./sweep { sweep }
import ./target { Target }
import ./view { Limits }
import ./viewer { Pass }

const max_region_size = 512

pub fn search(orbits: [Orbit], targets: [Target], limits: Limits, span: Span) -> List<Schedule> {
  request = Request {
    orbits,
    targets,
    limits,
    start: span.start.seconds(),
    end: span.end.seconds(),
  }

  var cruises = List<Cruise>(), others = List<Size>()
  for satellite, orbit in orbits {
    if Cruise.of(satellite, orbit, limits, request.start, request.end) is some(cruise) {
      cruises.push(cruise)
    } else {
      others.push(satellite)
    }
  }

  search_by(cruises, others, request, span)
}

fn search_by(cruises: [Cruise], others: [Size], request: Request, span: Span) -> List<Schedule> {
  swept = sweep_all(others, request)
  regions = regions_of(request.targets, max_region_size)
  almanac = almanac_for(regions, cruises, request)
  found =
    parallel.map(regions, region => schedules_in(region, cruises, swept, almanac, request, span))

  var schedules = List.filled(request.targets.size, Schedule { windows: [], longest_wait: span })
  for i, batch in take found {
    for k, schedule in take batch { schedules[regions[i].origins[k]] = schedule }
  }

  schedules
}

// A whole almanac is only worth its time and memory if most of it will be read several times.
fn almanac_for(regions: [Region], cruises: [Cruise], request: Request) -> Almanac {
  total_reach = cruises.sum(cruise => cruise.reach)
  demand = regions.sum(region => crowd.demand_for_sun(region, total_reach, cruises.size))
  if demand > 3.0 { Almanac(request.start, request.end) } else { Almanac.blank() }
}

fn schedules_in(
  region: Region,
  cruises: [Cruise],
  swept: [List<List<Swept>>],
  almanac: Almanac,
  request: Request,
  span: Span,
) -> List<Schedule> {
  findings = Findings(cruises, region, request)
  counts = findings.counts(region)
  sites = region.origins.map(origin => request.targets[origin])
  var lists = List.filled_by(sites.size, site => {
    var windows = List<Window>()
    windows.reserve_exact(counts[site] + swept.sum(group => group[region.origins[site]].size))
    windows
  })

  if crowd.is_dense(region) {
    crowd.add_windows(findings, cruises, sites, request.orbits, almanac, edit lists)
  } else {
    viewer.add_windows(findings.passes(cruises), request.orbits, sites, edit lists)
  }

  var passes = List<Pass>()
  for site, origin in region.origins {
    passes.clear()
    for group in swept {
      for pass in group[origin] {
        passes.push(Pass {
          site,
          satellite: pass.satellite,
          start: pass.start,
          end: pass.end,
          best: pass.best,
        })
      }
    }

    viewer.add_windows(passes, request.orbits, sites, edit lists)
  }

  var scheduler = Scheduler(request.orbits.size, request.limits, span), schedules = List<Schedule>()
  for site in 0..lists.size {
    windows = lists[site].take()
    schedules.push(scheduler.schedule_of(windows, lists[min(site + 1, lists.size - 1)]))
  }

  schedules
}

// A pass that the sweep found, in seconds since 1970.
data Swept { satellite: Size, start: Int, end: Int, best: Int }

// Returns a list of passes for each group of satellites and each target.
fn sweep_all(satellites: [Size], request: Request) -> List<List<List<Swept>>> {
  if satellites.is_empty() { return [] }
  sites = Atlas(request.targets)
  parallel.map(satellites.chunks(lane_count).list(), group => {
    orbits = group.map(satellite => request.orbits[satellite])
    var passes = List.filled(sites.targets.size, List<Swept>())
    for lane, sightings in sweep(orbits, sites, request.limits, request.start, request.end) {
      for seen in sightings {
        pass = Swept {
          satellite: group[lane],
          start: seen.start,
          end: seen.end,
          best: seen.best.second,
        }

        passes[sites.origins[seen.place]].push(pass)
      }
    }

    passes
  })
}
