// Shares a fleet out among the processor's cores, and sorts what they find by site.

import parallel
import ./atlas { Atlas }
import ./lanes { lane_count }
import ./orbit { Orbit }
import ./schedule { Pass, Schedule, Scheduler }
import ./snapshot { Snapshot }
import ./span { Span }
import ./sweep { Sighting, sweep }
import ./target { Target }
import ./view { Limits }

pub fn search(orbits: [Orbit], targets: [Target], limits: Limits, span: Span) -> List<Schedule> {
  sites = Atlas(targets)
  groups = parallel.filled_by(orbits.size.ceil_div(lane_count), group => {
    leader = group * lane_count
    members = orbits[leader..].first_items(lane_count)
    by_target(
      sweep(members, sites, limits, span.start.seconds(), span.end.seconds()),
      leader,
      sites,
    )
  })

  parallel.filled_by(targets.size, i => {
    var passes = List<Pass>(), snapshots = List<Snapshot>()
    for group in groups {
      for swept in group[i] {
        passes.push(Pass { start: swept.start, end: swept.end, best: snapshots.size })
        snapshots.push(Snapshot { satellite: swept.satellite, second: swept.best })
      }
    }

    snapshot.develop(edit snapshots, orbits)
    var scheduler = Scheduler(orbits.size, limits, span)
    scheduler.schedule_of(passes, snapshots, targets[i])
  })
}

// A pass that the sweep found, in seconds since 1970.
data Swept { satellite: Size, start: Int, end: Int, best: Int }

// `leader` is the position in the fleet of the first lane's satellite.
fn by_target(lanes: [List<Sighting>], leader: Size, sites: Atlas) -> List<List<Swept>> {
  var passes = List.filled(sites.targets.size, List<Swept>())
  for lane, sightings in lanes {
    for seen in sightings {
      pass = Swept {
        satellite: leader + lane,
        start: seen.start,
        end: seen.end,
        best: seen.best.second,
      }

      passes[sites.origins[seen.place]].push(pass)
    }
  }

  passes
}
