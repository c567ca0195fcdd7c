// Lists when each camera comes near each region, so that the orders there share that work whatever
// their limits and spans. Most orders are served early and a few wait for months, so a day is only
// listed for the regions that need it.

import parallel
import ./atlas { Atlas, Radius }
import ./camera { Camera }
import ./earth
import ./lanes { Formation, lane_count }
import ./orbit { Orbit }
import ./order { Order }
import ./path { cell_seconds, middle_second }
import ./reach { reach_of, rounding }
import ./region { Region, max_radius, regions_of }
import ./span { Span, day_of, day_seconds }
import ./sweep { middle_seconds }
import ./target { Target, innermost_km }
import ./vector { Vector }

// A high satellite stays near for hours. So each day is cut into legs, and an order only pays for
// the ones that it gets to.
pub const leg_seconds = 75 * cell_seconds

// Some seconds of one leg, in which a satellite may see a site of the region. It stops just before
// `end`.
pub type Approach {
  pub readonly satellite: Size,
  pub readonly start: Int,
  pub readonly end: Int,
  // These are the directions of the orbit's pole and of the sun, half way through.
  pole: Vector,
  sun: Vector,
}

fn Approach.new(satellite: Size, orbit: Orbit, start: Int, end: Int) -> Approach {
  middle = (start + end) / 2
  Approach { satellite, start, end, pole: orbit.pole_at(middle), sun: earth.sun_at(middle) }
}

inline fn Approach.half(self) -> F64 { 0.5 * F64(@end - @start) }

// Whether the site stays too dark throughout. `min_sun` is a sine.
pub inline fn Approach.is_dark_at(self, site: Target, min_sun: F64) -> Bool {
  @sun.dot(site.up) < min_sun - earth.turn_rate * @half() - rounding
}

// Whether the site stays more than `reach` radians from the plane of the satellite's orbit.
pub inline fn Approach.is_wide_of(self, site: Target, orbit: Orbit, reach: F64) -> Bool {
  @pole.dot(site.position.direction()).abs() > reach + orbit.node.rate.abs() * @half()
}

pub type Timetable {
  cameras: [Camera],
  spans: List<Span>,  // This has each order's span.
  regions: List<Region>,
  homes: List<Size>,                          // This has each order's region.
  days: Map<Int, Map<Size, List<Approach>>>,  // A day has lists for some of the regions.
}

pub fn Timetable.new(cameras: [Camera], orders: [Order]) -> Timetable {
  from cameras

  regions = regions_of(orders.map(order => order.site), max(orders.size, 1))
  var homes = List.filled(orders.size, Size(0))
  for i, region in regions {
    for place in region.origins { homes[place] = i }
  }

  Timetable { cameras, spans: orders.map(order => order.span), regions, homes, days: Map() }
}

// Every chance that the order in this position has that day is in one of these. They're in order of
// their starts, and two of one satellite only touch where a leg ends. Returns none if the day
// isn't listed for the order.
pub fn Timetable.approaches(self, place: Size, day: Int) -> [Approach]? {
  lists = try @days.get(day)
  try lists.get(@homes[place])
}

// Lists the day for the orders in these positions.
pub fn Timetable.add(edit self, day: Int, places: [Size]) {
  regions = @homes_of(places).keys().filter(region => not (@days.get(day)?.has(region) else false))
  centers = Atlas(regions.map(region => Target.toward(@regions[region].center)))
  found = parallel.filled_by(@cameras.size, satellite => {
    camera = @cameras[satellite]
    stretches_near(centers, camera, day * day_seconds)
      .map(it => (it.region, Approach(satellite, camera.orbit, it.start, it.end)))
  })

  var counts = List.filled(regions.size, 0), lists = List.filled(regions.size, List<Approach>())
  for approaches in found {
    for (at, _) in approaches { counts[at] += 1 }
  }

  for at, count in counts { lists[at].reserve(count) }
  for approaches in found {
    for (at, approach) in approaches { lists[at].push(approach) }
  }

  lists.parallel_each((_, edit list) => list.sort_by_int(approach => approach.start))
  edit listed = @days.get_or_insert(day, Map())
  for at, list in take lists { listed[regions[at]] = list }
}

// A day is listed for every region once one in this many has needed it. Each listing flies the
// whole fleet, so a lower number costs time where all are crowded, and a higher one memory where
// few are.
const crowded_share = 128

// Lists the day for an order that was crowded into it, and perhaps for all that might follow.
pub fn Timetable.add_for_crowded(edit self, day: Int, place: Size) {
  listed = @days.get(day)?.size else 0
  if listed * crowded_share < @regions.size { return @add(day, [place]) }

  @add(
    day,
    @regions.filter_map(region => region.origins.first_where(it => @spans[it].touches(day))),
  )
}

// Drops the day's lists, but for those of the orders in these positions.
pub fn Timetable.keep_only(edit self, day: Int, places: [Size]) {
  kept = @homes_of(places)
  if kept.is_empty() {
    _ = @days.swap_remove(day)
  } else if edit @days.get(day) is some(lists) {
    lists.retain((region, _) => kept.has(region))
  }
}

fn Timetable.homes_of(self, places: [Size]) -> Set<Size> {
  Set.of(places.map(place => @homes[place]))
}

// Some cells in a row, which stop just before `end`.
data Stretch { region: Size, start: Int, end: Int }

const day_cells = day_seconds / cell_seconds

// Returns the stretches in which the camera may reach each region, in the day after `midnight`.
simd fn stretches_near(centers: Atlas, camera: Camera, midnight: Int) -> List<Stretch> {
  travel = camera.orbit.fastest_turn() * F64(middle_second)
  radius = Radius(reach_of(camera.orbit, camera.max_tilt, innermost_km) + travel + max_radius)
  formation = Formation([camera.orbit])
  var stretches = List<Stretch>(), near = List<Size>()
  var latest = List<Size?>.filled(centers.targets.size, none)
  for first in 0..day_cells by lane_count {
    positions = formation.positions_after(middle_seconds(midnight, first), [0.0; lane_count])
    for lane in 0..min(lane_count, day_cells - first) {
      start = midnight + (first + lane) * cell_seconds
      centers.list_near(positions.of(lane).direction(), radius, edit near)
      for place in near {
        if latest[place] is some(at) and stretches[at].end == start and start % leg_seconds != 0 {
          stretches[at].end += cell_seconds
        } else {
          latest[place] = stretches.size
          stretches.push(Stretch {
            region: centers.origins[place],
            start,
            end: start + cell_seconds,
          })
        }
      }
    }
  }

  stretches
}
