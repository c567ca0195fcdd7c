// Shares a fleet out among the processor's cores, and sorts what they find by site.

import parallel
import ./atlas { Atlas }
import ./lanes { lane_count }
import ./orbit { Orbit }
import ./schedule { Pass }
import ./span { Span }
import ./sweep { sweep }
import ./target { Target }
import ./view { Limits }

// Returns each target's passes, in order of satellite and then of time.
pub fn passes_over(
  orbits: [Orbit],
  targets: [Target],
  limits: Limits,
  span: Span,
) -> List<List<Pass>> {
  sites = Atlas(targets)
  groups = parallel.filled_by(orbits.size.ceil_div(lane_count), group => {
    members = orbits[group * lane_count..].first_items(lane_count)
    sweep(members, sites, limits, span.start.seconds(), span.end.seconds())
  })

  var passes = List.filled(targets.size, List<Pass>()), satellite: Size = 0
  for group in take groups {
    for sightings in group {
      for seen in sightings {
        pass = Pass { satellite, start: seen.start, end: seen.end, best: seen.best.second }
        passes[sites.origins[seen.place]].push(pass)
      }

      satellite += 1
    }
  }

  passes
}
