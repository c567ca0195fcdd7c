// Turns a dense region's hauls into windows, with a site in each lane.
//
// Much of a view's work is placing the satellite and the sun. Here that's done once for each second
// of a visit, and shared by all the sites that are best seen in that second.

import hint
import masks
import ./cruise { Cruise }
import ./findings { Findings, Haul, Request }
import ./lanes { Formation, Positions, lane_count, row_of, suns_at }
import ./region { Region }
import ./schedule { Window }
import ./scout { max_half }
import ./sights { Sights, take_arc_tangents }
import ./target { Target }
import ./vector { Vector }

// Whether this is faster than giving each window a lane. A visit sees about half of the sites, and
// its best seconds are spread over the time that it takes to cross them.
pub fn is_dense(region: Region) -> Bool {
  seconds_per_radian = 900.0
  F64(region.origins.size) >= 2.0 * region.radius * seconds_per_radian + F64(lane_count)
}

// Eight sites.
type Party { places: Positions = Positions {}, ups: Positions = Positions {} }

fn parties_of(sites: [Target]) -> List<Party> {
  sites.chunks(lane_count).map(members => {
    var party = Party {}
    for k in 0..lane_count {
      site = members[min(k, members.size - 1)]
      party.places.set(k, site.position)
      party.ups.set(k, site.up)
    }

    party
  })
}

// This has room for the longest visit, in whole rows.
const max_spread = 2 * max_half + lane_count

type Column = [F64; max_spread]
type Second = Int where 0 <= it < max_spread

// A vector for each second, from a visit's first best second on.
type Trail {
  x: Column = [0.0; max_spread],
  y: Column = [0.0; max_spread],
  z: Column = [0.0; max_spread],
}

inline fn Trail.at(self, i: Second) -> Vector { Vector { x: @x[i], y: @y[i], z: @z[i] } }

inline fn Trail.store(edit self, first: Int, vectors: Positions) {
  @x[first..first + lane_count].copy_from(vectors.x)
  @y[first..first + lane_count].copy_from(vectors.y)
  @z[first..first + lane_count].copy_from(vectors.z)
}

// This many hauls are taken through each step together, and stay in the fastest cache.
const batch_size = 16

// Adds each window to its site's list.
pub simd fn add_windows(
  findings: Findings,
  cruises: [Cruise],
  sites: [Target],
  request: Request,
  edit windows: [List<Window>],
) {
  parties = parties_of(sites)
  var satellite_trail = Trail {}, sun_trail = Trail {}, sights = List.filled(batch_size, Sights {})
  for i, visit in findings.visits {
    hauls = findings.hauls_of(i)
    if hauls.is_empty() { continue }
    satellite = cruises[visit.cruise].satellite
    (earliest, latest) = best_range(hauls)
    formation = Formation.of(request.orbits, _ => satellite)
    for first in 0..=latest - earliest by lane_count {
      seconds = row_of(k => F64(visit.middle + earliest + first) + F64(k))
      satellite_trail.store(first, formation.exact_positions(seconds))
    }

    for first in 0..=latest - earliest by lane_count {
      sun_trail.store(first, suns_at(row_of(k => F64(visit.middle + earliest + first) + F64(k))))
    }

    for batch in hauls.chunks(batch_size) {
      take_sights(batch, earliest, satellite_trail, sun_trail, parties, edit sights[..batch.size])
      take_arc_tangents(edit sights[..batch.size])
      push_windows(batch, sights[..batch.size], satellite, visit.middle, edit windows)
    }
  }
}

// The trails begin at `earliest`, in seconds from the visit's middle.
simd fn take_sights(
  hauls: [Haul],
  earliest: Int,
  satellite_trail: Trail,
  sun_trail: Trail,
  parties: [Party],
  edit sights: [Sights],
) {
  require sights.size == hauls.size, -max_half <= earliest <= max_half

  hint.no_inline()
  for h, haul in hauls {
    party = parties[haul.party]
    var positions = Positions {}, suns = Positions {}, places = Positions {}, ups = Positions {}
    for k in 0..lane_count {
      second = Second(Int(haul.best[k]) - earliest)
      positions.set(k, satellite_trail.at(second))
      suns.set(k, sun_trail.at(second))
    }

    for k in 0..lane_count {
      places.set(k, party.places.of(k))
      ups.set(k, party.ups.of(k))
    }

    sights[h] = Sights.of(positions, suns, places, ups)
  }
}

inline fn best_range(hauls: [Haul]) -> (Int, Int) {
  var low = copy hauls[0].best, high = copy hauls[0].best
  for haul in hauls {
    for k in 0..lane_count {
      (low[k], high[k]) = (min(low[k], haul.best[k]), max(high[k], haul.best[k]))
    }
  }

  var earliest = Int(low[0]), latest = Int(high[0])
  for k in 1..lane_count {
    (earliest, latest) = (min(earliest, Int(low[k])), max(latest, Int(high[k])))
  }

  (earliest, latest)
}

simd fn push_windows(
  hauls: [Haul],
  sights: [Sights],
  satellite: Size,
  middle: Int,
  edit windows: [List<Window>],
) {
  require sights.size == hauls.size, -1 << 40 < middle < 1 << 40

  hint.no_inline()
  var starts = [Moment.epoch(); lane_count]
  var ends = [Moment.epoch(); lane_count]
  var bests = [Moment.epoch(); lane_count]
  for h, haul in hauls {
    for k in 0..lane_count {
      starts[k] = moment_of(middle + Int(haul.first[k]))
      ends[k] = moment_of(middle + Int(haul.last[k]) + 1)
      bests[k] = moment_of(middle + Int(haul.best[k]))
    }

    edit lists = windows[Int(haul.party) * lane_count..]
    var found = u64(haul.found)
    while found != 0 {
      k = masks.first_set_bit(found)
      found = masks.clear_first_set_bit(found)
      lists[k].push(Window {
        satellite,
        start: starts[k],
        end: ends[k],
        best: bests[k],
        view: sights[h].view(k),
      })
    }
  }
}

// This is `Moment.from_seconds`, in a form that's vectorized.
inline fn moment_of(second: Int) -> Moment { Moment.epoch() + 1us * (second * 1_000_000) }
