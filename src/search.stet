// Shares the search out among the processor's cores.

import parallel
import ./atlas { Atlas }
import ./lanes { lane_count }
import ./orbit { Orbit }
import ./region { Region, regions_of }
import ./schedule { Pass, Schedule, Scheduler }
import ./snapshot { Snapshot }
import ./span { Span }
import ./sweep { Sighting, sweep }
import ./target { Target }
import ./view { Limits }

const max_region_size = 128

pub fn search(orbits: [Orbit], targets: [Target], limits: Limits, span: Span) -> List<Schedule> {
  swept = sweep_all(orbits, targets, limits, span)
  regions = regions_of(targets, max_region_size)
  found =
    parallel.map(regions, region => schedules_in(region, swept, orbits, targets, limits, span))

  var schedules = List.filled(targets.size, Schedule { windows: [], longest_wait: span })
  for i, batch in take found {
    for k, schedule in take batch { schedules[regions[i].origins[k]] = schedule }
  }

  schedules
}

fn schedules_in(
  region: Region,
  swept: [List<List<Swept>>],
  orbits: [Orbit],
  targets: [Target],
  limits: Limits,
  span: Span,
) -> List<Schedule> {
  var passes = List.filled(region.origins.size, List<Pass>()), snapshots = List<Snapshot>()
  for group in swept {
    for site, origin in region.origins {
      for pass in group[origin] {
        passes[site].push(Pass { start: pass.start, end: pass.end, best: snapshots.size })
        snapshots.push(Snapshot { satellite: pass.satellite, second: pass.best })
      }
    }
  }

  snapshot.develop(edit snapshots, orbits)
  var scheduler = Scheduler(orbits.size, limits, span), schedules = List<Schedule>()
  for site, origin in region.origins {
    schedules.push(scheduler.schedule_of(passes[site], snapshots, targets[origin]))
  }

  schedules
}

// Returns a list of passes for each group of satellites and each target.
fn sweep_all(
  orbits: [Orbit],
  targets: [Target],
  limits: Limits,
  span: Span,
) -> List<List<List<Swept>>> {
  sites = Atlas(targets)
  parallel.filled_by(orbits.size.ceil_div(lane_count), group => {
    leader = group * lane_count
    members = orbits[leader..].first_items(lane_count)
    by_target(
      sweep(members, sites, limits, span.start.seconds(), span.end.seconds()),
      leader,
      sites,
    )
  })
}

// A pass that the sweep found, in seconds since 1970.
data Swept { satellite: Size, start: Int, end: Int, best: Int }

// `leader` is the position in the fleet of the first lane's satellite.
fn by_target(lanes: [List<Sighting>], leader: Size, sites: Atlas) -> List<List<Swept>> {
  var passes = List.filled(sites.targets.size, List<Swept>())
  for lane, sightings in lanes {
    for seen in sightings {
      pass = Swept {
        satellite: leader + lane,
        start: seen.start,
        end: seen.end,
        best: seen.best.second,
      }

      passes[sites.origins[seen.place]].push(pass)
    }
  }

  passes
}
