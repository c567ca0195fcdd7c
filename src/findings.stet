// Finds the windows that the cruising satellites give one region. They're kept in a few bytes each
// until all are counted, so that each site's list can be made at its final size.

import masks
import ./cruise { Cruise }
import ./daylight { Daylight, Lit }
import ./flyover { Flyover, Solved, steepness_of, tile_size, tiles_of }
import ./lanes { lane_count }
import ./orbit { Orbit }
import ./region { Region }
import ./scout { Visit, visits_to }
import ./span { Span }
import ./sweep { sweep_one }
import ./target { Target }
import ./terms/runs { Run }
import ./track { tracks_of }
import ./view { Limits }
import ./viewer { Pass, add_pass, has_pass }

// What's being searched.
pub data Request { orbits: [Orbit], targets: [Target], limits: Limits, span: Span }

// The span's ends, in seconds since 1970.
pub inline fn Request.start(self) -> Int { @span.start.seconds() }

pub inline fn Request.end(self) -> Int { @span.end.seconds() }

// The windows that a visit gives a party of eight sites, in seconds from the visit's middle. A lane
// with no window repeats the best second of one that has.
pub data Haul {
  first: [i16; lane_count] = [0; lane_count],
  best: [i16; lane_count] = [0; lane_count],
  last: [i16; lane_count] = [0; lane_count],
  found: u8,  // This has a bit for each lane that holds a window.
  party: u16,
}

// Whether a site's lane holds a window, and this is it.
pub spec fn Haul.has(self, site: Int, run: Run, satellite: Size, middle: Int) -> Bool {
  k = site - @party * lane_count
  0 <= k < lane_count
    and has_bit(@found, k)
    and run.satellite == satellite
    and run.start == middle + @first[k]
    and run.end == middle + @last[k] + 1
    and run.best == middle + @best[k]
}

const parties_per_tile = tile_size / lane_count

// A narrow camera finds far fewer hauls than it could, so only this many are allowed for at first.
const max_reserved_hauls = 1 << 18

pub type Findings {
  pub readonly visits: List<Visit>,
  hauls: List<Haul>,        // These are in the order of their visits.
  haul_starts: List<Size>,  // This has the position of each visit's first haul, and then their end.
}
  // Every haul belongs to a visit.
  claim @haul_starts.size == @visits.size + 1
  claim @haul_starts[0] == 0 and @haul_starts[@visits.size] == @hauls.size
  claim every i in 0..@visits.size { @haul_starts[i] <= @haul_starts[i + 1] <= @hauls.size }

// Whether this run was found for the region's site in this position.
pub spec fn Findings.has(self, site: Int, run: Run, cruises: [Cruise]) -> Bool {
  opaque

  any i in 0..@visits.size { @has_in(i, site, run, cruises) }
}

// The same, in one visit.
pub spec fn Findings.has_in(self, i: Int, site: Int, run: Run, cruises: [Cruise]) -> Bool {
  opaque

  0 <= i < @visits.size
    and @visits[i].cruise < cruises.size
    and hauls_have(
      @hauls[@haul_starts[i]..@haul_starts[i + 1]],
      site,
      run,
      cruises[@visits[i].cruise].satellite,
      @visits[i].middle,
    )
}

pub spec fn hauls_have(hauls: [Haul], site: Int, run: Run, satellite: Size, middle: Int) -> Bool {
  opaque

  any haul in hauls { haul.has(site, run, satellite, middle) }
}

pub fn Findings.new(cruises: [Cruise], region: Region, request: Request) -> Findings {
  Request { orbits, targets, limits, .. } = request
  (start, end) = (request.start(), request.end())
  visits = visits_to(region, cruises, orbits, limits, start, end)
  (tiles, steepness) = (tiles_of(region, targets), steepness_of(limits))
  var hauls = List<Haul>(), haul_starts: List<Size> = [0], solved = Solved {}
  hauls.reserve(min(visits.size * region.origins.size.ceil_div(lane_count), max_reserved_hauls))
  for first in 0..visits.size by lane_count {
    batch = visits[first..].first_items(lane_count)
    tracks = tracks_of(batch, region, cruises, orbits)
    for lane, visit in batch {
      cruise = cruises[visit.cruise]
      flyover = Flyover(tracks.of(lane), visit.half, cruise, steepness)
      daylight = if visit.is_all_lit { none } else { some(Daylight(visit, limits)) }
      is_in_span = start <= visit.middle - visit.half and visit.middle + visit.half < end
      for t, tile in tiles {
        (lit, dark) = if daylight is some(sun) {
          sun.sort_out(tile, region.center)
        } else {
          (tile.in_use, 0)
        }

        if tile.in_use & ~dark == 0 { continue }
        flyover.solve(tile, tile.in_use & ~dark, edit solved)
        origins = region.origins[t * tile_size..]
        to_trim = if is_in_span { solved.found & ~lit } else { solved.found }
        if to_trim != 0 {
          trim(edit solved, to_trim, visit, daylight, origins, request)
        }

        add_hauls(edit hauls, t, solved)
        if solved.unsure != 0 {
          settle(edit hauls, t, solved.unsure, cruise, visit, origins, request)
        }
      }

      haul_starts.push(hauls.size)
    }
  }

  Findings { visits, hauls, haul_starts }
}

inline fn add_hauls(edit hauls: List<Haul>, tile: Int, solved: Solved) {
  for part in 0..parties_per_tile {
    at = part * lane_count
    found = (solved.found >> at) & 0xff
    if found == 0 { continue }
    spare = solved.best[at + masks.first_set_bit(found)]
    var haul = Haul { found: u8(found), party: u16(tile * parties_per_tile + part) }
    for k in 0..lane_count {
      (haul.first[k], haul.last[k]) = (solved.first[at + k], solved.last[at + k])
      haul.best[k] = if (u16(found) >> k) & 1 == 1 { solved.best[at + k] } else { spare }
    }

    hauls.push(haul)
  }
}

// Takes a position in `visits`.
pub inline fn Findings.hauls_of(self, visit: Size) -> [Haul] {
  @hauls[@haul_starts[visit]..@haul_starts[visit + 1]]
}

// Returns the number of windows that each site has, and then zeros to fill the last party.
pub simd fn Findings.counts(self, region: Region) -> List<Int> {
  var counts = List.filled(region.origins.size.round_up(lane_count), 0)
  for haul in @hauls {
    edit row = counts.chunk(haul.party, lane_count)
    for k in 0..lane_count { row[k] += Int((u64(haul.found) >> k) & 1) }
  }

  counts
}

// Lists the windows one by one.
pub fn Findings.passes(self, cruises: [Cruise]) -> List<Pass> {
  claim every site: Size, run: Run {
    if @has(site, run, cruises) { has_pass(result, site, run) }
  }

  var passes = List<Pass>()
  for i, visit in @visits {
    invariant every site: Size, run: Run {
      every done in 0..i {
        if @has_in(done, site, run, cruises) { has_pass(passes, site, run) }
      }
    }

    list_hauls(@hauls_of(i), cruises[visit.cruise].satellite, visit.middle, edit passes)
  }

  passes
}

inline fn list_hauls(hauls: [Haul], satellite: Size, middle: Int, edit passes: List<Pass>) {
  claim every site: Size, run: Run {
    if has_pass(old passes, site, run) or hauls_have(hauls, site, run, satellite, middle) {
      has_pass(passes, site, run)
    }
  }

  for haul in hauls { list_haul(haul, satellite, middle, edit passes) }
}

inline fn list_haul(haul: Haul, satellite: Size, middle: Int, edit passes: List<Pass>) {
  claim every site: Size, run: Run {
    if has_pass(old passes, site, run) or haul.has(site, run, satellite, middle) {
      has_pass(passes, site, run)
    }
  }

  var found = u64(haul.found)
  while found != 0 {
    invariant every site: Size, run: Run {
      if has_pass(old passes, site, run)
          or (haul.has(site, run, satellite, middle)
            and not has_bit(found, site - haul.party * lane_count)) {
        has_pass(passes, site, run)
      }
    }

    k = masks.first_set_bit(found)
    found = masks.clear_first_set_bit(found)
    add_pass(edit passes, Pass {
      site: Int(haul.party) * lane_count + k,
      satellite,
      start: middle + Int(haul.first[k]),
      end: middle + Int(haul.last[k]) + 1,
      best: middle + Int(haul.best[k]),
    })
  }
}

// Cuts some lanes' windows at the ends of the span, and where it's too dark. The tilt only turns
// once, so the best of what's left is the second that's nearest to the best of all.
fn trim(
  edit solved: Solved,
  lanes: u64,
  visit: Visit,
  daylight: Daylight?,
  origins: [Size],
  request: Request,
) {
  (span_first, span_last) = (request.start() - visit.middle, request.end() - 1 - visit.middle)
  var left = lanes
  while left != 0 {
    k = masks.first_set_bit(left)
    left = masks.clear_first_set_bit(left)
    first = max(Int(solved.first[k]), span_first)
    last = min(Int(solved.last[k]), span_last)
    lit: Lit = if first > last {
      :dark
    } else if daylight is some(sun) {
      sun.lit_part(request.targets[origins[k]].up, first, last)
    } else {
      :seconds(first, last)
    }

    if lit is :seconds(from, to) {
      (solved.first[k], solved.last[k]) = (i16(from), i16(to))
      solved.best[k] = solved.best[k].clamp(i16(from), i16(to))
    } else {
      solved.found &= ~(u64(1) << k)
      if lit is :unsure { solved.unsure |= u64(1) << k }
    }
  }
}

// Grades every second of the visit, for the lanes of a tile that were too close to call.
fn settle(
  edit hauls: List<Haul>,
  tile: Int,
  unsure: u64,
  cruise: Cruise,
  visit: Visit,
  origins: [Size],
  request: Request,
) {
  start = max(visit.middle - visit.half, request.start())
  end = min(visit.middle + visit.half + 1, request.end())
  if start >= end { return }
  var left = unsure
  while left != 0 {
    k = masks.first_set_bit(left)
    left = masks.clear_first_set_bit(left)
    (orbit, target) = (request.orbits[cruise.satellite], request.targets[origins[k]])
    for seen in sweep_one(orbit, target, cruise.reach, request.limits, start, end) {
      hauls.push(Haul {
        first: [i16(seen.start - visit.middle); lane_count],
        best: [i16(seen.best.second - visit.middle); lane_count],
        last: [i16(seen.end - 1 - visit.middle); lane_count],
        found: u8(1) << (k % lane_count),
        party: u16(tile * parties_per_tile + k / lane_count),
      })
    }
  }
}
