// Turns passes into windows, by working out the view at each one's best second. Each lane has a
// pass of its own, so this suits any mix of satellites and sites. Dense sites go to crowd.stet.

import ./lanes { Formation, Positions, lane_count, row_of, suns_at }
import ./orbit { Orbit }
import ./schedule { Window }
import ./sights { Sights, take_arc_tangents }
import ./target { Target }
import ./view { sight_of }

// One satellite's run of chances, in seconds since 1970. It stops just before `end`.
pub data Pass { site: Size, satellite: Size, start: Int, end: Int, best: Int }

// A batch is small enough to stay in the fastest cache.
const batch_size = 8 * lane_count

// Adds each pass to its site's list of windows.
pub simd fn add_windows(
  passes: [Pass],
  orbits: [Orbit],
  sites: [Target],
  edit windows: [List<Window>],
) {
  var sights = List<Sights>()
  for batch in passes.chunks(batch_size) {
    sights.clear()
    for row in batch.chunks(lane_count) {
      last = row.size - 1
      seconds = row_of(k => F64(row[min(k, last)].best))
      positions = Formation.of(orbits, k => row[min(k, last)].satellite).exact_positions(seconds)
      suns = suns_at(seconds)
      var places = Positions {}, ups = Positions {}
      for k in 0..lane_count {
        site = sites[row[min(k, last)].site]
        places.set(k, site.position)
        ups.set(k, site.up)
      }

      sights.push(Sights.of(positions, suns, places, ups))
    }

    take_arc_tangents(edit sights)
    for i, pass in batch {
      windows[pass.site].push(Window {
        satellite: pass.satellite,
        start: Moment.from_seconds(pass.start),
        end: Moment.from_seconds(pass.end),
        best: Moment.from_seconds(pass.best),
        view: sights[i / lane_count].view(i % lane_count),
      })
    }
  }
}
