// Shares a fleet out among the processor's cores, and sorts what they find by site.

import parallel
import ./atlas { Atlas }
import ./lanes { lane_count }
import ./orbit { Orbit }
import ./schedule { Pass }
import ./span { Span }
import ./sweep { Sighting, sweep }
import ./target { Target }
import ./view { Limits }

// A list of passes for each group of satellites and each target.
pub type Findings { groups: List<List<List<Pass>>> }

pub fn search(orbits: [Orbit], targets: [Target], limits: Limits, span: Span) -> Findings {
  sites = Atlas(targets)
  groups = parallel.filled_by(orbits.size.ceil_div(lane_count), group => {
    leader = group * lane_count
    members = orbits[leader..].first_items(lane_count)
    by_target(
      sweep(members, sites, limits, span.start.seconds(), span.end.seconds()),
      leader,
      sites,
    )
  })

  Findings { groups }
}

// `leader` is the position in the fleet of the first lane's satellite.
fn by_target(lanes: [List<Sighting>], leader: Size, sites: Atlas) -> List<List<Pass>> {
  var passes = List.filled(sites.targets.size, List<Pass>())
  for lane, sightings in lanes {
    for seen in sightings {
      pass = Pass {
        satellite: leader + lane,
        start: seen.start,
        end: seen.end,
        best: seen.best.second,
      }

      passes[sites.origins[seen.place]].push(pass)
    }
  }

  passes
}

// These are in order of satellite, and then of time.
pub fn Findings.passes_over(self, target: Size) -> List<Pass> {
  var passes = List<Pass>()
  for group in @groups { passes.extend(group[target]) }
  passes
}
