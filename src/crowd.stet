// Turns a dense region's hauls into windows, with a site in each lane.
//
// Much of a view's work is placing the satellite and the sun. Here that's done once for each second
// of a visit, and shared by all the sites that are best seen in that second.

part terms/crowd

import masks
import math
import cpu/simd512
import ./almanac { Almanac, are_suns }
import ./cruise { Cruise }
import ./findings { Findings, Haul, hauls_have }
import ./lanes { Formation, Lane, Positions, lane_count, row_of }
import ./orbit { Orbit, is_position }
import ./region { Region }
import ./schedule { Window, add_window, have_true_views }
import ./scout { max_half }
import ./sights { Sights, take_arc_tangents }
import ./target { Target }
import ./terms/runs { Run, have_all_runs, is_at, is_offered }
import ./vector { Vector }
import ./view { View, is_view, sight_of }

// Whether this is faster than giving each window a lane. A visit sees about half of the sites, and
// its best seconds are spread over the time that it takes to cross them.
pub fn is_dense(region: Region) -> Bool {
  seconds_per_radian = 900.0
  F64(region.origins.size) >= 2.0 * region.radius * seconds_per_radian + F64(lane_count)
}

// Roughly the share of the time that a satellite spends over a dense region, summed over the fleet.
// `add_windows` asks for the sun in each such second that's lit.
pub fn time_over(region: Region, total_reach: F64, cruise_count: Size) -> F64 {
  if not is_dense(region) { return 0.0 }
  area = 4.0 * region.radius * (total_reach + region.radius * F64(cruise_count))
  area / (4.0 * math.pi)
}

// Eight sites.
type Party { places: Positions = Positions {}, ups: Positions = Positions {} }

fn parties_of(sites: [Target]) -> List<Party> {
  claim are_parties(result, sites)

  List.filled_by(
    sites.size.ceil_div(lane_count),
    i => party_of(sites[i * lane_count..].first_items(lane_count)),
  )
}

// Spare lanes repeat the last site.
inline fn party_of(members: [Target]) -> Party {
  claim every k, site in members.first_items(lane_count) { result.has(k, site) }

  var party = Party {}
  for k in 0..lane_count {
    site = members[min(k, members.size - 1)]
    party.places.set(k, site.position)
    party.ups.set(k, site.up)
  }

  party
}

// This many hauls are taken through each step together, and stay in the fastest cache.
const batch_size = 16

// Adds each window to its site's list.
pub simd fn add_windows(
  findings: Findings,
  cruises: [Cruise],
  sites: [Target],
  orbits: [Orbit],
  almanac: Almanac,
  edit windows: [List<Window>],
) {
  claim if have_true_views(old windows, orbits, sites) { have_true_views(windows, orbits, sites) }
  claim have_all_runs(windows, old windows)
  claim every site: Size, run: Run {
    if findings.has(site, run, cruises) { is_offered(windows, site, run) }
  }

  simd512.enable()  // The steps that are inlined here work on rows of 64 bytes.
  parties = parties_of(sites)
  var positions = List<Vector>(), suns = List<Vector>(), sights = List.filled(batch_size, Sights {})
  for i, visit in findings.visits {
    invariant every site: Size, run: Run {
      every done in 0..i {
        if findings.has_in(done, site, run, cruises) { is_offered(windows, site, run) }
      }
    }

    hauls = findings.hauls_of(i)
    if hauls.is_empty() { continue }
    satellite = cruises[visit.cruise].satellite
    (earliest, latest) = best_range(hauls)
    count = latest - earliest + 1
    suns.grow_to(count, vector.zero)
    almanac.look_up(visit.middle + earliest, edit suns[..count])
    positions.grow_to(count.round_up(lane_count), vector.zero)
    place(orbits[satellite], visit.middle + earliest, edit positions[..count.round_up(lane_count)])

    flight = Flight {
      satellite,
      middle: visit.middle,
      earliest,
      positions: positions[..count],
      suns: suns[..count],
    }

    add_visit(hauls, flight, parties, orbits, sites, edit sights, edit windows)
  }
}

// Where the satellite and the sun are in one visit. The two lists begin at `earliest`, in seconds
// from the visit's middle.
type Flight { satellite: Size, middle: Int, earliest: Int, positions: [Vector], suns: [Vector] }

// A Moment holds every whole second that's this close to 1970.
const max_second = 576_460_752_303

inline fn add_visit(
  hauls: [Haul],
  flight: Flight,
  parties: [Party],
  orbits: [Orbit],
  sites: [Target],
  edit sights: [Sights],
  edit windows: [List<Window>],
) {
  proved require flight.is_true(orbits), are_parties(parties, sites)

  claim if have_true_views(old windows, orbits, sites) { have_true_views(windows, orbits, sites) }
  claim have_all_runs(windows, old windows)
  claim every site: Size, run: Run {
    if flight.has(hauls, site, run) { is_offered(windows, site, run) }
  }

  for at in 0..hauls.size by batch_size {
    invariant every site: Size, run: Run {
      every done in 0..min(at, hauls.size) {
        if hauls[done].has(site, run, flight.satellite, flight.middle) {
          is_offered(windows, site, run)
        }
      }
    }

    batch = hauls[at..].first_items(batch_size)
    take_sights(batch, flight, parties, orbits, sites, edit sights[..batch.size])
    take_arc_tangents(edit sights[..batch.size])
    push_windows(batch, sights[..batch.size], flight, orbits, sites, edit windows)
  }
}

// Fills in the satellite's position at each second from `first` on.
simd fn place(orbit: Orbit, first: Int, edit positions: [Vector]) {
  claim are_positions(positions, orbit, first)

  formation = Formation.of([orbit], _ => 0)
  for at in 0..positions.size by lane_count {
    invariant every i in 0..min(at, positions.size) { is_placed(positions[i], orbit, first + i) }

    row = formation.exact_positions(row_of(k => F64(first + at + k)))
    prove every k in 0..lane_count { is_placed(row.of(k), orbit, first + at + k) }
    edit places = positions[at..at + lane_count]
    for k in 0..lane_count { places[k] = row.of(k) }
  }
}

simd fn take_sights(
  hauls: [Haul],
  flight: Flight,
  parties: [Party],
  orbits: [Orbit],
  sites: [Target],
  edit sights: [Sights],
) {
  require sights.size == hauls.size, flight.suns.size == flight.positions.size
  require -max_half <= flight.earliest <= max_half
  require -max_second <= flight.middle + flight.earliest <= max_second + 1 - flight.suns.size
  proved require flight.is_true(orbits), are_parties(parties, sites)

  claim every h, haul in hauls {
    every k in 0..lane_count {
      flight.has_view(haul, k, sights[h].sight(k).view(), orbits, sites)
    }
  }

  for h, haul in hauls {
    party = parties[haul.party]
    (satellites, lights) = flight.at_best(haul)
    sights[h] = Sights.of(satellites, lights, party.places, party.ups)
    prove every k in 0..lane_count {
      flight.has_view(haul, k, sights[h].sight(k).view(), orbits, sites)
    } by {
      is_sighted(flight, haul, k, party, orbits, sites)
    }
  }
}

// Returns where the satellite and the sun are at each lane's best second.
inline fn Flight.at_best(self, haul: Haul) -> (Positions, Positions) {
  claim every k in 0..lane_count {
    at = haul.best[k] - @earliest
    0 <= at < min(@positions.size, @suns.size)
      and identical(result.0.of(k), @positions[at])
      and identical(result.1.of(k), @suns[at])
  }

  var satellites = Positions {}, lights = Positions {}
  for k in 0..lane_count {
    satellites.set(k, @positions[Int(haul.best[k]) - @earliest])
    lights.set(k, @suns[Int(haul.best[k]) - @earliest])
  }

  (satellites, lights)
}

inline fn best_range(hauls: [Haul]) -> (Int, Int) {
  var low = copy hauls[0].best, high = copy hauls[0].best
  for haul in hauls {
    for k in 0..lane_count {
      (low[k], high[k]) = (min(low[k], haul.best[k]), max(high[k], haul.best[k]))
    }
  }

  var earliest = Int(low[0]), latest = Int(high[0])
  for k in 1..lane_count {
    (earliest, latest) = (min(earliest, Int(low[k])), max(latest, Int(high[k])))
  }

  (earliest, latest)
}

simd fn push_windows(
  hauls: [Haul],
  sights: [Sights],
  flight: Flight,
  orbits: [Orbit],
  sites: [Target],
  edit windows: [List<Window>],
) {
  require sights.size == hauls.size, -1 << 40 < flight.middle < 1 << 40
  proved require every h, haul in hauls {
    every k in 0..lane_count { flight.has_view(haul, k, sights[h].view(k), orbits, sites) }
  }

  claim if have_true_views(old windows, orbits, sites) { have_true_views(windows, orbits, sites) }
  claim have_all_runs(windows, old windows)
  claim every site: Size, run: Run {
    if flight.has(hauls, site, run) { is_offered(windows, site, run) }
  }

  for h, haul in hauls {
    invariant have_all_runs(windows, old windows)

    push_haul(haul, sights[h], flight, orbits, sites, edit windows)
  }
}

inline fn push_haul(
  haul: Haul,
  sights: Sights,
  flight: Flight,
  orbits: [Orbit],
  sites: [Target],
  edit windows: [List<Window>],
) {
  require -1 << 40 < flight.middle < 1 << 40
  proved require every k in 0..lane_count {
    flight.has_view(haul, k, sights.view(k), orbits, sites)
  }

  claim if have_true_views(old windows, orbits, sites) { have_true_views(windows, orbits, sites) }
  claim have_all_runs(windows, old windows)
  claim every site: Size, run: Run {
    if haul.has(site, run, flight.satellite, flight.middle) { is_offered(windows, site, run) }
  }

  starts = moments_of(flight.middle, haul.first)
  ends = moments_of(flight.middle + 1, haul.last)
  bests = moments_of(flight.middle, haul.best)
  var found = u64(haul.found)
  while found != 0 {
    invariant if have_true_views(old windows, orbits, sites) {
      have_true_views(windows, orbits, sites)
    }

    invariant every site: Size, run: Run {
      if haul.has(site, run, flight.satellite, flight.middle)
          and not has_bit(found, site - haul.party * lane_count) {
        is_offered(windows, site, run)
      }
    }

    k = masks.first_set_bit(found)
    found = masks.clear_first_set_bit(found)
    site = Int(haul.party) * lane_count + k
    window = Window {
      satellite: flight.satellite,
      start: starts[k],
      end: ends[k],
      best: bests[k],
      view: sights.view(k),
    }

    prove if site < sites.size { schedule.has_true_view(window, orbits, sites[site]) }
    windows[site].prefetch(windows[site].size + 2)
    add_window(edit windows, site, window)
  }
}

inline fn moments_of(middle: Int, offsets: [i16; lane_count]) -> [Moment; lane_count] {
  require -1 << 40 <= middle <= 1 << 40

  claim every k in 0..lane_count { is_at(result[k], middle + offsets[k]) }

  var moments = [Moment.epoch(); lane_count]
  for k in 0..lane_count { moments[k] = moment_of(middle + Int(offsets[k])) }
  moments
}

// This is `Moment.from_seconds`, in a form that's vectorized.
inline fn moment_of(second: Int) -> Moment { Moment.epoch() + 1us * (second * 1_000_000) }
