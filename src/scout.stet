// Finds when the cruising satellites come near a region, with one satellite in each lane.
//
// A satellite only comes near while the Earth is carrying the region through the plane of its
// orbit, which happens twice a day, and then only once in each lap. So each lane keeps its own
// clock, and jumps from one of those times to the next.

import masks
import math { pi, tau }
import ./cruise { Cruise }
import ./earth
import ./lanes { Row, greater, lane_count, lesser, row_of, sines_of, suns_at }
import ./orbit { Orbit }
import ./region { Region }
import ./target { lean }
import ./view { Limits }

// The slowest cruise with the widest reach comes to about 740 seconds.
pub const max_half = 768

// The seconds within `half` of `middle`, in which a satellite may see a site of the region.
pub data Visit {
  cruise: Size,  // This is a position in the list of cruises.
  middle: Int,
  half: Int where 0 < it <= max_half,
  is_all_lit: Bool = false,  // This is true if the sun is surely high enough at every site.
}

// Every chance from `start` up to `end` is in one of the visits, which are in order of their
// middles. Two visits of one satellite are most of a lap apart.
pub fn visits_to(
  region: Region,
  cruises: [Cruise],
  orbits: [Orbit],
  limits: Limits,
  start: Int,
  end: Int,
) -> List<Visit> {
  var visits = List<Visit>()
  for first in 0..cruises.size by lane_count {
    scout(region, cruises[first..].first_items(lane_count), first, orbits, start, end, edit visits)
  }

  drop_dark(edit visits, region, limits)
  visits.sort_by_int(visit => visit.middle)
  visits
}

// An angle that grows steadily from the start of the search, with a lane for each satellite.
type Turning { start: Row, rate: Row }

inline fn Turning.after(self, k: Int, seconds: F64) -> F64 { @rate[k].mul_add(seconds, @start[k]) }

inline fn within_a_turn(angle: F64) -> F64 { angle - tau * (angle * (1.0 / tau)).floor() }

// A visit's length is worked out once the satellite is this close to its start, in radians.
const approach = 0.5

// A clock moves this many seconds past the end of a crossing, so that rounding can't hold it there.
// A cruise's reach has room for that.
const nudge = 0.01

// `first` is the position of the first of these cruises in the list of them all.
simd fn scout(
  region: Region,
  cruises: [Cruise],
  first: Size,
  orbits: [Orbit],
  start: Int,
  end: Int,
  edit visits: List<Visit>,
) {
  require 1 <= cruises.size <= lane_count

  var fleet = [orbits[cruises[0].satellite]; lane_count]
  var range = [0.0; lane_count], lead_range = [0.0; lane_count]
  for k in 0..lane_count {
    cruise = cruises[min(k, cruises.size - 1)]
    fleet[k] = orbits[cruise.satellite]
    range[k] = cruise.reach + region.radius
    lead_range[k] = range[k] + cruise.sway
  }

  (sin_north, cos_north) = (region.center.z, region.center.x.hypot(region.center.y))
  east = region.center.y.atan2(region.center.x)
  sin_inclination = row_of(k => fleet[k].sin_inclination)
  cos_inclination = row_of(k => fleet[k].cos_inclination)

  // Both are measured from the node: the region's longitude, and a steady satellite's progress.
  spin = Turning {
    start: row_of(k => east - fleet[k].node.after(F64(start - fleet[k].epoch))),
    rate: row_of(k => -fleet[k].node.rate),
  }

  lap = Turning {
    start: row_of(
      k => fleet[k].anomaly.after(F64(start - fleet[k].epoch))
        + fleet[k].perigee.after(F64(start - fleet[k].epoch))
    ),
    rate: row_of(k => fleet[k].anomaly.rate + fleet[k].perigee.rate),
  }

  // The region is in range of the plane while the sine of its spin is between two limits. That's on
  // two arcs of the same width, which are the crossings.
  var rising = [0.0; lane_count], falling = [0.0; lane_count], width = [0.0; lane_count]
  var pace = [0.0; lane_count], wobble = [0.0; lane_count], clock = [0.0; lane_count]
  for k in 0..lane_count {
    swing = greater(sin_inclination[k] * cos_north, 1e-9)
    low = (cos_inclination[k] * sin_north - range[k].sin()) / swing
    high = (cos_inclination[k] * sin_north + range[k].sin()) / swing
    rising[k] = greater(lesser(low, 1.0), -1.0).asin()
    falling[k] = pi - greater(lesser(high, 1.0), -1.0).asin()
    width[k] = pi - falling[k] - rising[k]
    clock[k] = if (low > 1.0) | (high < -1.0) { F64(end - start) } else { 0.0 }

    // The satellite gains on the region at this pace, give or take the wobble. That holds in a
    // crossing, and for as long after one as an approach and a visit can take.
    pace[k] = lap.rate[k] - spin.rate[k] * cos_inclination[k]
    off_plane = range[k] + 2.0 * (approach + 2.0 * lead_range[k]) * spin.rate[k] / lap.rate[k]
    wobble[k] = spin.rate[k] * sin_inclination[k] * off_plane.sin() / off_plane.cos()
  }

  per_spin = row_of(k => 1.0 / spin.rate[k])
  per_pace = row_of(k => 1.0 / pace[k])
  per_slow_pace = row_of(k => 1.0 / (pace[k] - wobble[k]))
  per_fast_pace = row_of(k => 1.0 / (pace[k] + wobble[k]))
  duration = F64(end - start)
  in_use = (u64(1) << cruises.size) - 1

  // allow(may-not-terminate): in each pass, every clock moves on by at least the nudge.
  loop {
    // Each clock moves on to a crossing, unless it's in one.
    var leaves = [0.0; lane_count], running: u64 = 0
    for k in 0..lane_count {
      angle = spin.after(k, clock[k])
      (a, b) = (within_a_turn(angle - rising[k]), within_a_turn(angle - falling[k]))
      is_crossing = lesser(a, b) <= width[k]
      clock[k] += if is_crossing { 0.0 } else { (tau - greater(a, b)) * per_spin[k] }
      left = if is_crossing { width[k] - lesser(a, b) } else { width[k] }
      leaves[k] = clock[k] + left * per_spin[k] + nudge
      running |= if clock[k] < duration { u64(1) << k } else { 0 }
    }

    if running == 0 { return }

    // The lead is how far the satellite has to go until it's level with the region.
    spun = sines_of(row_of(k => spin.after(k, clock[k])))
    var middles = [0.0; lane_count], halves = [0.0; lane_count], arriving: u64 = 0
    for k in 0..lane_count {
      level = (cos_inclination[k] * cos_north * spun.sin[k] + sin_inclination[k] * sin_north).atan2(
        cos_north * spun.cos[k]
      )
      to_go = within_a_turn(level - lap.after(k, clock[k]) + lead_range[k]) - 2.0 * lead_range[k]
      lead = to_go + lead_range[k]
      earliest = clock[k] + to_go * per_fast_pace[k]
      middles[k] = (clock[k] + lead * per_pace[k]).round_half_even()
      halves[k] =
        ((lead_range[k] + lead.abs() * wobble[k] * per_pace[k]) * per_slow_pace[k] + 2.0).ceil()

      arrives = (to_go < approach) & (earliest < leaves[k])
      arriving |= if arrives { u64(1) << k } else { 0 }
      clock[k] = if arrives {
        middles[k] + halves[k] + 0.5 * pi * per_pace[k]
      } else {
        lesser(earliest, leaves[k])
      }
    }

    arriving &= running & in_use
    while arriving != 0 {
      k = masks.first_set_bit(arriving)
      arriving = masks.clear_first_set_bit(arriving)
      visits.push(Visit {
        cruise: first + k,
        middle: start + whole(middles[k]),
        half: whole(halves[k]),
      })
    }
  }
}

inline fn whole(seconds: F64) -> Int { seconds.to_int() else panic("a clock has run wild") }

simd fn drop_dark(edit visits: List<Visit>, region: Region, limits: Limits) {
  min_sun = limits.min_sun.to_radians().sin()
  var kept = 0
  for first in 0..visits.size by lane_count {
    count = min(lane_count, visits.size - first)
    suns = suns_at(row_of(k => F64(visits[first + min(k, count - 1)].middle)))
    light = row_of(k => suns.of(k).dot(region.center) - min_sun)
    for k in 0..count {
      // The sine of the sun's height changes by no more than the angle between two directions.
      visit = visits[first + k]
      spread = region.radius + lean + earth.turn_rate * F64(visit.half)
      visits[kept] = Visit { ..visit, is_all_lit: light[k] > spread }
      kept += Int(light[k] >= -spread)
    }
  }

  visits.truncate(kept)
}
