// Collects the passes over one region's sites, and the snapshots of their best seconds.

import hint
import masks
import ./cruise { Cruise }
import ./daylight { Daylight, Lit }
import ./flyover { Flyover, Solved, steepness_of, tile_size, tiles_of }
import ./lanes { lane_count }
import ./orbit { Orbit }
import ./region { Region }
import ./schedule { Pass }
import ./scout { Visit, visits_to }
import ./snapshot { Snapshot }
import ./sweep { sweep_one }
import ./target { Target }
import ./track { tracks_of }
import ./view { Limits }

// What's being searched, in the seconds from `start` up to `end`.
pub data Request { orbits: [Orbit], targets: [Target], limits: Limits, start: Int, end: Int }

pub type Findings {
  pub readonly passes: List<List<Pass>>,  // There's a list for each of the region's sites.
  pub snapshots: List<Snapshot> = [],
}

pub fn Findings.new(region: Region) -> Findings {
  Findings { passes: List.filled(region.origins.size, List<Pass>()) }
}

// The pass gets a snapshot of its own.
pub fn Findings.add(edit self, site: Size, satellite: Size, start: Int, end: Int, best: Int) {
  @passes[site].push(Pass { start, end, best: @snapshots.size })
  @snapshots.push(Snapshot { satellite, second: best })
}

// Each site's passes are added very nearly in order of their starts.
pub simd fn Findings.add_cruises(edit self, cruises: [Cruise], region: Region, request: Request) {
  Request { orbits, targets, limits, start, end } = request
  visits = visits_to(region, cruises, orbits, limits, start, end)
  for edit passes in @passes { passes.reserve(visits.size) }
  (tiles, steepness) = (tiles_of(region, targets), steepness_of(limits))

  // For each second of a visit, this has the position of its snapshot. A position from before the
  // visit began means that it has none.
  var shared = List<Int>(), solved = Solved {}
  for batch in visits.chunks(lane_count) {
    tracks = tracks_of(batch, region, cruises, orbits)
    for lane, visit in batch {
      cruise = cruises[visit.cruise]
      flyover = Flyover(tracks.of(lane), visit.half, cruise, steepness)
      daylight = if visit.is_all_lit { none } else { some(Daylight(visit, limits)) }
      is_whole =
        visit.is_all_lit and start <= visit.middle - visit.half and visit.middle + visit.half < end
      shared.grow_to(2 * visit.half + 1, -1)
      earlier = @snapshots.size

      for t, tile in tiles {
        flyover.solve(tile, edit solved)
        if not is_whole {
          trim(edit solved, visit, daylight, region.origins[t * tile_size..], request)
        }

        var found = solved.found
        while found != 0 {
          k = masks.first_set_bit(found)
          found = masks.clear_first_set_bit(found)
          edit best = shared[visit.half + Int(solved.best[k])]
          if best < earlier {
            best = @snapshots.size
            @snapshots.push(Snapshot {
              satellite: cruise.satellite,
              second: visit.middle + Int(solved.best[k]),
            })
          }

          @passes[t * tile_size + k].push(Pass {
            start: visit.middle + Int(solved.first[k]),
            end: visit.middle + Int(solved.last[k]) + 1,
            best,
          })
        }

        var unsure = solved.unsure
        while unsure != 0 {
          site = t * tile_size + masks.first_set_bit(unsure)
          unsure = masks.clear_first_set_bit(unsure)
          @settle(site, targets[region.origins[site]], cruise.satellite, visit, request)
        }
      }
    }
  }
}

// Cuts a tile's windows at the ends of the span, and where it's too dark. The tilt only turns once,
// so the best of what's left is the second that's nearest to the best of all.
fn trim(edit solved: Solved, visit: Visit, daylight: Daylight?, origins: [Size], request: Request) {
  hint.no_inline()
  var left = solved.found
  while left != 0 {
    k = masks.first_set_bit(left)
    left = masks.clear_first_set_bit(left)
    first = max(Int(solved.first[k]), request.start - visit.middle)
    last = min(Int(solved.last[k]), request.end - 1 - visit.middle)
    lit: Lit = if first > last {
      :dark
    } else if daylight is some(sun) {
      sun.lit_part(request.targets[origins[k]].up, first, last)
    } else {
      :seconds(first, last)
    }

    if lit is :seconds(from, to) {
      (solved.first[k], solved.last[k]) = (i32(from), i32(to))
      solved.best[k] = solved.best[k].clamp(i32(from), i32(to))
    } else {
      solved.found &= ~(u64(1) << k)
      if lit is :unsure { solved.unsure |= u64(1) << k }
    }
  }
}

// Grades every second of a visit that was too close to call.
fn Findings.settle(
  edit self,
  site: Size,
  target: Target,
  satellite: Size,
  visit: Visit,
  request: Request,
) {
  hint.no_inline()
  start = max(visit.middle - visit.half, request.start)
  end = min(visit.middle + visit.half + 1, request.end)
  if start >= end { return }
  for seen in sweep_one(request.orbits[satellite], target, request.limits, start, end) {
    @add(site, satellite, seen.start, seen.end, seen.best.second)
  }
}
