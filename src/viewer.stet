// Turns passes into windows, by working out the view at each one's best second. Each lane has a
// pass of its own, so this suits any mix of satellites and sites. Dense sites go to crowd.stet.

import ./earth
import ./lanes { Formation, Positions, lane_count, row_of, suns_at }
import ./orbit { Orbit, is_position }
import ./schedule { Window, add_window, have_true_views }
import ./sights { Sights, take_arc_tangents }
import ./target { Target }
import ./terms/runs { Run, has_run, have_all_runs }
import ./view { View, is_view }

// One satellite's run of chances, in seconds since 1970. It stops just before `end`.
pub data Pass { site: Size, satellite: Size, start: Int, end: Int, best: Int }

pub spec fn Pass.run(self) -> Run {
  Run { satellite: @satellite, start: @start, end: @end, best: @best }
}

// Whether it's a window in its site's list.
pub spec fn Pass.is_in(self, lists: [List<Window>]) -> Bool {
  @site < lists.size and has_run(lists[@site], @run())
}

pub spec fn has_pass(passes: [Pass], site: Int, run: Run) -> Bool {
  opaque

  any pass in passes { pass.site == site and pass.run() == run }
}

pub inline fn add_pass(edit passes: List<Pass>, pass: Pass) {
  claim every site: Size, run: Run {
    if has_pass(old passes, site, run) or (site == pass.site and run == pass.run()) {
      has_pass(passes, site, run)
    }
  }

  passes.push(pass)
}

// A batch is small enough to stay in the fastest cache.
const batch_size = 8 * lane_count

// Adds each pass to its site's list of windows.
pub simd fn add_windows(
  passes: [Pass],
  orbits: [Orbit],
  sites: [Target],
  edit windows: [List<Window>],
) {
  claim if have_true_views(old windows, orbits, sites) { have_true_views(windows, orbits, sites) }
  claim have_all_runs(windows, old windows)
  claim every pass in passes { pass.is_in(windows) }

  var sights = List<Sights>()
  for at in 0..passes.size by batch_size {
    add_batch(passes[at..].first_items(batch_size), orbits, sites, edit sights, edit windows)
  }
}

inline fn add_batch(
  batch: [Pass],
  orbits: [Orbit],
  sites: [Target],
  edit sights: List<Sights>,
  edit windows: [List<Window>],
) {
  claim if have_true_views(old windows, orbits, sites) { have_true_views(windows, orbits, sites) }
  claim have_all_runs(windows, old windows)
  claim every pass in batch { pass.is_in(windows) }

  take_sights(batch, orbits, sites, edit sights)
  take_arc_tangents(edit sights)
  for i, pass in batch {
    invariant every done in 0..i { batch[done].is_in(windows) }

    add_window(edit windows, pass.site, Window {
      satellite: pass.satellite,
      start: Moment.from_seconds(pass.start),
      end: Moment.from_seconds(pass.end),
      best: Moment.from_seconds(pass.best),
      view: sights[i / lane_count].view(i % lane_count),
    })
  }
}

spec fn Pass.has_view(self, view: View, orbits: [Orbit], sites: [Target]) -> Bool {
  @satellite < orbits.size
    and @site < sites.size
    and is_view(view, orbits[@satellite], sites[@site], @best)
}

// Fills `sights` with a lane for each pass.
inline fn take_sights(batch: [Pass], orbits: [Orbit], sites: [Target], edit sights: List<Sights>) {
  claim sights.size == batch.size.ceil_div(lane_count)
  claim every i, pass in batch {
    pass.has_view(sights[i / lane_count].sight(i % lane_count).view(), orbits, sites)
  }

  sights.clear()
  for at in 0..batch.size by lane_count {
    sights.push(sights_of(batch[at..].first_items(lane_count), orbits, sites))
  }
}

// Spare lanes repeat the last pass.
inline fn sights_of(row: [Pass], orbits: [Orbit], sites: [Target]) -> Sights {
  require 1 <= row.size <= lane_count

  claim every k, pass in row { pass.has_view(result.sight(k).view(), orbits, sites) }

  last = row.size - 1
  seconds = row_of(k => F64(row[min(k, last)].best))
  positions = Formation.of(orbits, k => row[min(k, last)].satellite).exact_positions(seconds)
  prove every k, pass in row {
    pass.satellite < orbits.size and is_position(positions.of(k), orbits[pass.satellite], pass.best)
  }

  suns = suns_at(seconds)
  prove every k, pass in row { identical(suns.of(k), earth.sun_at(pass.best)) }
  var places = Positions {}, ups = Positions {}
  for k in 0..lane_count {
    site = sites[row[min(k, last)].site]
    places.set(k, site.position)
    ups.set(k, site.up)
  }

  prove every k, pass in row {
    pass.site < sites.size
      and identical(places.of(k), sites[pass.site].position)
      and identical(ups.of(k), sites[pass.site].up)
  }

  Sights.of(positions, suns, places, ups)
}
