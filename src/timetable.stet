// Lists when each camera comes near each region, so that the orders there share that work whatever
// their limits and spans. Most orders are served early, so a day is only listed once it's needed.

import parallel
import ./atlas { Atlas, Radius }
import ./camera { Camera }
import ./earth
import ./lanes { Formation, lane_count }
import ./orbit { Orbit }
import ./order { Order }
import ./path { cell_seconds, middle_second }
import ./reach { reach_of, rounding }
import ./region { max_radius, regions_of }
import ./span { day_of, day_seconds }
import ./sweep { middle_seconds }
import ./target { Target, innermost_km }
import ./vector { Vector }

// A high satellite stays near for hours. So each day is cut into legs, and an order only pays for
// the ones that it gets to.
pub const leg_seconds = 75 * cell_seconds

// Some seconds of one leg, in which a satellite may see a site of the region. It stops just before
// `end`.
pub type Approach {
  pub readonly satellite: Size,
  pub readonly start: Int,
  pub readonly end: Int,
  // These are the directions of the orbit's pole and of the sun, half way through.
  pole: Vector,
  sun: Vector,
}

fn Approach.new(satellite: Size, orbit: Orbit, start: Int, end: Int) -> Approach {
  middle = (start + end) / 2
  Approach { satellite, start, end, pole: orbit.pole_at(middle), sun: earth.sun_at(middle) }
}

inline fn Approach.half(self) -> F64 { 0.5 * F64(@end - @start) }

// Whether the site stays too dark throughout. `min_sun` is a sine.
pub inline fn Approach.is_dark_at(self, site: Target, min_sun: F64) -> Bool {
  @sun.dot(site.up) < min_sun - earth.turn_rate * @half() - rounding
}

// Whether the site stays more than `reach` radians from the plane of the satellite's orbit.
pub inline fn Approach.is_wide_of(self, site: Target, orbit: Orbit, reach: F64) -> Bool {
  @pole.dot(site.position.direction()).abs() > reach + orbit.node.rate.abs() * @half()
}

pub type Timetable {
  cameras: [Camera],
  orders: [Order],
  centers: Atlas,                        // These are the middles of the regions.
  regions: List<Size>,                   // This has each order's region.
  days: Map<Int, List<List<Approach>>>,  // A day has a list for each region.
}

pub fn Timetable.new(cameras: [Camera], orders: [Order]) -> Timetable {
  found = regions_of(orders.map(order => order.site), max(orders.size, 1))
  var regions = List.filled(orders.size, Size(0))
  for i, region in found {
    for place in region.origins { regions[place] = i }
  }

  centers = Atlas(found.map(region => Target.toward(region.center)))
  Timetable { cameras, orders, centers, regions, days: Map() }
}

// Every chance that the order in this position has that day is in one of these. They're in order of
// their starts, and two of one satellite only touch where a leg ends. Returns none if the day
// hasn't been added.
pub fn Timetable.approaches(self, place: Size, day: Int) -> [Approach]? {
  lists = try @days.get(day)
  lists[@regions[place]]
}

pub fn Timetable.add_day(edit self, day: Int) {
  var is_wanted = List.filled(@centers.targets.size, false)
  for place, order in @orders {
    if day_of(order.span.start.seconds()) <= day <= day_of(order.span.end.seconds() - 1) {
      is_wanted[@regions[place]] = true
    }
  }

  found = parallel.filled_by(@cameras.size, satellite => {
    camera = @cameras[satellite]
    runs_near(@centers, camera, day * day_seconds)
      .filter(run => is_wanted[run.region])
      .map(run => (run.region, Approach(satellite, camera.orbit, run.start, run.end)))
  })

  var lists = List.filled(is_wanted.size, List<Approach>())
  for approaches in found {
    for (region, approach) in approaches { lists[region].push(approach) }
  }

  @days[day] = parallel.map(lists, list => list.sorted_by(approach => approach.start))
}

data Run { region: Size, start: Int, end: Int }

const day_cells = day_seconds / cell_seconds

// Returns the runs of cells in which the camera may reach each region, in the day after `midnight`.
simd fn runs_near(centers: Atlas, camera: Camera, midnight: Int) -> List<Run> {
  travel = camera.orbit.fastest_turn() * F64(middle_second)
  radius = Radius(reach_of(camera.orbit, camera.max_tilt, innermost_km) + travel + max_radius)
  formation = Formation([camera.orbit])
  var runs = List<Run>(), near = List<Size>()
  var latest = List<Size?>.filled(centers.targets.size, none)
  for first in 0..day_cells by lane_count {
    positions = formation.positions_after(middle_seconds(midnight, first), [0.0; lane_count])
    for lane in 0..min(lane_count, day_cells - first) {
      start = midnight + (first + lane) * cell_seconds
      centers.list_near(positions.of(lane).direction(), radius, edit near)
      for place in near {
        if latest[place] is some(at) and runs[at].end == start and start % leg_seconds != 0 {
          runs[at].end += cell_seconds
        } else {
          latest[place] = runs.size
          runs.push(Run { region: centers.origins[place], start, end: start + cell_seconds })
        }
      }
    }
  }

  runs
}
