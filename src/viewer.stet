// Turns passes into windows, by working out the view at each one's best second. Each lane has a
// pass of its own, so this suits any mix of satellites and sites. Dense sites go to crowd.stet.

import ./earth
import ./lanes { Formation, Positions, lane_count, row_of, suns_at }
import ./orbit { Orbit, is_position }
import ./schedule { Window, have_true_views }
import ./sights { Sights, take_arc_tangents }
import ./target { Target }
import ./view { View, is_view }

// One satellite's run of chances, in seconds since 1970. It stops just before `end`.
pub data Pass { site: Size, satellite: Size, start: Int, end: Int, best: Int }

// A batch is small enough to stay in the fastest cache.
const batch_size = 8 * lane_count

// Adds each pass to its site's list of windows.
pub simd fn add_windows(
  passes: [Pass],
  orbits: [Orbit],
  sites: [Target],
  edit windows: [List<Window>],
) {
  claim if have_true_views(old windows, orbits, sites) { have_true_views(windows, orbits, sites) }

  var sights = List<Sights>()
  for batch in passes.chunks(batch_size) {
    take_sights(batch, orbits, sites, edit sights)
    take_arc_tangents(edit sights)
    for i, pass in batch {
      windows[pass.site].push(Window {
        satellite: pass.satellite,
        start: Moment.from_seconds(pass.start),
        end: Moment.from_seconds(pass.end),
        best: Moment.from_seconds(pass.best),
        view: sights[i / lane_count].view(i % lane_count),
      })
    }
  }
}

spec fn Pass.has_view(self, view: View, orbits: [Orbit], sites: [Target]) -> Bool {
  @satellite < orbits.size
    and @site < sites.size
    and is_view(view, orbits[@satellite], sites[@site], @best)
}

// Fills `sights` with a lane for each pass.
inline fn take_sights(batch: [Pass], orbits: [Orbit], sites: [Target], edit sights: List<Sights>) {
  claim sights.size == batch.size.ceil_div(lane_count)
  claim every i, pass in batch {
    pass.has_view(sights[i / lane_count].sight(i % lane_count).view(), orbits, sites)
  }

  sights.clear()
  for at in 0..batch.size by lane_count {
    invariant sights.size * lane_count == at
    invariant every i in 0..min(at, batch.size) {
      batch[i].has_view(sights[i / lane_count].sight(i % lane_count).view(), orbits, sites)
    }

    sights.push(sights_of(batch[at..].first_items(lane_count), orbits, sites))
  }
}

// Spare lanes repeat the last pass.
inline fn sights_of(row: [Pass], orbits: [Orbit], sites: [Target]) -> Sights {
  require 1 <= row.size <= lane_count

  claim every k, pass in row { pass.has_view(result.sight(k).view(), orbits, sites) }

  last = row.size - 1
  seconds = row_of(k => F64(row[min(k, last)].best))
  positions = Formation.of(orbits, k => row[min(k, last)].satellite).exact_positions(seconds)
  prove every k, pass in row {
    pass.satellite < orbits.size and is_position(positions.of(k), orbits[pass.satellite], pass.best)
  }

  suns = suns_at(seconds)
  prove every k, pass in row { identical(suns.of(k), earth.sun_at(pass.best)) }
  var places = Positions {}, ups = Positions {}
  for k in 0..lane_count {
    site = sites[row[min(k, last)].site]
    places.set(k, site.position)
    ups.set(k, site.up)
  }

  prove every k, pass in row {
    pass.site < sites.size
      and identical(places.of(k), sites[pass.site].position)
      and identical(ups.of(k), sites[pass.site].up)
  }

  sights = Sights.of(positions, suns, places, ups)
  prove every k, pass in row { pass.has_view(sights.sight(k).view(), orbits, sites) } by {
    view.is_made_of_parts(positions.of(k), orbits[pass.satellite], sites[pass.site], pass.best)
  }

  sights
}
