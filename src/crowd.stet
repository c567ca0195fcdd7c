// Turns a dense region's hauls into windows, with a site in each lane.
//
// Much of a view's work is placing the satellite and the sun. Here that's done once for each second
// of a visit, and shared by all the sites that are best seen in that second.

import masks
import math
import ./almanac { Almanac }
import ./cruise { Cruise }
import ./findings { Findings, Haul }
import ./lanes { Formation, Positions, lane_count, row_of }
import ./orbit { Orbit }
import ./region { Region }
import ./schedule { Window }
import ./scout { max_half }
import ./sights { Sights, take_arc_tangents }
import ./target { Target }
import ./vector { Vector }

// Whether this is faster than giving each window a lane. A visit sees about half of the sites, and
// its best seconds are spread over the time that it takes to cross them.
pub fn is_dense(region: Region) -> Bool {
  seconds_per_radian = 900.0
  F64(region.origins.size) >= 2.0 * region.radius * seconds_per_radian + F64(lane_count)
}

// Roughly the share of the time that a satellite spends over a dense region, summed over the fleet.
// `add_windows` asks for the sun in each such second that's lit.
pub fn time_over(region: Region, total_reach: F64, cruise_count: Size) -> F64 {
  if not is_dense(region) { return 0.0 }
  area = 4.0 * region.radius * (total_reach + region.radius * F64(cruise_count))
  area / (4.0 * math.pi)
}

// Eight sites.
type Party { places: Positions = Positions {}, ups: Positions = Positions {} }

fn parties_of(sites: [Target]) -> List<Party> {
  sites.chunks(lane_count).map(members => {
    var party = Party {}
    for k in 0..lane_count {
      site = members[min(k, members.size - 1)]
      party.places.set(k, site.position)
      party.ups.set(k, site.up)
    }

    party
  })
}

// This many hauls are taken through each step together, and stay in the fastest cache.
const batch_size = 16

// Adds each window to its site's list.
pub simd fn add_windows(
  findings: Findings,
  cruises: [Cruise],
  sites: [Target],
  orbits: [Orbit],
  almanac: Almanac,
  edit windows: [List<Window>],
) {
  parties = parties_of(sites)
  var positions = List<Vector>(), suns = List<Vector>(), sights = List.filled(batch_size, Sights {})
  for i, visit in findings.visits {
    hauls = findings.hauls_of(i)
    if hauls.is_empty() { continue }
    satellite = cruises[visit.cruise].satellite
    (earliest, latest) = best_range(hauls)
    count = latest - earliest + 1
    suns.grow_to(count, vector.zero)
    almanac.look_up(visit.middle + earliest, edit suns[..count])
    positions.grow_to(count.round_up(lane_count), vector.zero)
    place(orbits[satellite], visit.middle + earliest, edit positions[..count.round_up(lane_count)])

    for batch in hauls.chunks(batch_size) {
      take_sights(
        batch,
        earliest,
        positions[..count],
        suns[..count],
        parties,
        edit sights[..batch.size],
      )
      take_arc_tangents(edit sights[..batch.size])
      push_windows(batch, sights[..batch.size], satellite, visit.middle, edit windows)
    }
  }
}

// Fills in the satellite's position at each second from `first` on.
simd fn place(orbit: Orbit, first: Int, edit positions: [Vector]) {
  formation = Formation.of([orbit], _ => 0)
  for at in 0..positions.size by lane_count {
    row = formation.exact_positions(row_of(k => F64(first + at) + F64(k)))
    edit places = positions[at..at + lane_count]
    for k in 0..lane_count { places[k] = row.of(k) }
  }
}

// The two lists of vectors begin at `earliest`, in seconds from the visit's middle.
simd fn take_sights(
  hauls: [Haul],
  earliest: Int,
  positions: [Vector],
  suns: [Vector],
  parties: [Party],
  edit sights: [Sights],
) {
  require sights.size == hauls.size, suns.size == positions.size, -max_half <= earliest <= max_half

  for h, haul in hauls {
    party = parties[haul.party]
    var satellites = Positions {}, lights = Positions {}
    for k in 0..lane_count {
      satellites.set(k, positions[Int(haul.best[k]) - earliest])
      lights.set(k, suns[Int(haul.best[k]) - earliest])
    }

    sights[h] = Sights.of(satellites, lights, party.places, party.ups)
  }
}

inline fn best_range(hauls: [Haul]) -> (Int, Int) {
  var low = copy hauls[0].best, high = copy hauls[0].best
  for haul in hauls {
    for k in 0..lane_count {
      (low[k], high[k]) = (min(low[k], haul.best[k]), max(high[k], haul.best[k]))
    }
  }

  var earliest = Int(low[0]), latest = Int(high[0])
  for k in 1..lane_count {
    (earliest, latest) = (min(earliest, Int(low[k])), max(latest, Int(high[k])))
  }

  (earliest, latest)
}

simd fn push_windows(
  hauls: [Haul],
  sights: [Sights],
  satellite: Size,
  middle: Int,
  edit windows: [List<Window>],
) {
  require sights.size == hauls.size, -1 << 40 < middle < 1 << 40

  var starts = [Moment.epoch(); lane_count]
  var ends = [Moment.epoch(); lane_count]
  var bests = [Moment.epoch(); lane_count]
  for h, haul in hauls {
    for k in 0..lane_count {
      starts[k] = moment_of(middle + Int(haul.first[k]))
      ends[k] = moment_of(middle + Int(haul.last[k]) + 1)
      bests[k] = moment_of(middle + Int(haul.best[k]))
    }

    edit lists = windows[Int(haul.party) * lane_count..]
    var found = u64(haul.found)
    while found != 0 {
      k = masks.first_set_bit(found)
      found = masks.clear_first_set_bit(found)
      lists[k].prefetch(lists[k].size + 2)
      lists[k].push(Window {
        satellite,
        start: starts[k],
        end: ends[k],
        best: bests[k],
        view: sights[h].view(k),
      })
    }
  }
}

// This is `Moment.from_seconds`, in a form that's vectorized.
inline fn moment_of(second: Int) -> Moment { Moment.epoch() + 1us * (second * 1_000_000) }
