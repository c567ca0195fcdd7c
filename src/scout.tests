import random
import ./cruise { any_cruise }
import ./daylight { any_twilight }
import ./orbit { Elements, within_half_a_turn }
import ./region { region_over_first, regions_of }
import ./target { Target }
import ./vector { Vector }
import ../test/helpers/samples { between, between_or_end, site_under, target_of, today }

test "a satellite is only in range of a region during a visit" (seed: u64) {
  set_time_limit(120s)
  var rng = random.new(seed)
  start = today.seconds() + rng.below(40_000_000)
  end = start + rng.between(1, 86_400)
  (cruise, orbit, _) = any_cruise(edit rng, start)
  site = site_under(edit rng, orbit.position_at(rng.between(start, end)))
  neighbor = Target(site.latitude, site.longitude + between(edit rng, 0.0, 9.0))
  region = regions_of([target_of(site), neighbor], 2)[0]

  visits = visits_to(region, [cruise], [orbit], Limits(30.0, -90.0), start, end)
  for i in 1..visits.size { expect visits[i].middle - visits[i - 1].middle > 4000 }

  // The steps are as long as they can be without jumping into range.
  var second = start
  while second < end {
    gap = orbit.position_at(second).angle_to(region.center) - cruise.reach - region.radius
    if gap < -1e-4 {
      expect visits.any(visit => (second - visit.middle).abs() < visit.half)
    }

    second += max(1, whole(gap / orbit.fastest_turn()))
  }
}

// A day's visits to a region that's anything up to the largest, with a site in its center.
data Tour { cruise: Cruise, orbit: Orbit, region: Region, visits: List<Visit> }

fn any_tour(seed: u64) -> Tour {
  var rng = random.new(seed)
  start = today.seconds() + rng.below(40_000_000)
  (cruise, orbit, _) = any_cruise(edit rng, start)
  site = site_under(edit rng, orbit.position_at(start + rng.below(86_400)))
  south = between_or_end(edit rng, 0.0, 4.5).copysign(site.latitude)
  region = region_over_first([target_of(site), Target(site.latitude - south, site.longitude)])
  visits = visits_to(region, [cruise], [orbit], Limits(30.0, -90.0), start, start + 86_400)
  Tour { cruise, orbit, region, visits }
}

test "no site is beyond the widest angle during a visit" (seed: u64) {
  Tour { cruise, orbit, region, visits } = any_tour(seed)
  for visit in visits {
    for second in [visit.middle - visit.half, visit.middle + visit.half] {
      expect orbit.position_at(second).angle_to(region.center) + region.radius <= cruise.widest
    }
  }
}

// How far the satellite has to go round its orbit's plane until it's level with a direction.
fn lead_of(orbit: Orbit, second: Int, direction: Vector) -> F64 {
  node = orbit.node.after(F64(second - orbit.epoch))
  (sin, cos) = (orbit.sin_inclination, orbit.cos_inclination)
  to_node = Vector { x: node.cos(), y: node.sin(), z: 0.0 }
  to_top = Vector { x: -cos * node.sin(), y: cos * node.cos(), z: sin }
  position = orbit.position_at(second)
  within_half_a_turn(
    direction.dot(to_top).atan2(direction.dot(to_node))
      - position.dot(to_top).atan2(position.dot(to_node))
  )
}

// A region that's off to one side is in range for less than that, which would hide a wrong pace.
test "a visit lasts until the satellite is its whole range past the region, and starts as early" (
  seed: u64,
) {
  Tour { cruise, orbit, region, visits } = any_tour(seed)
  range = cruise.reach + region.radius
  for visit in visits {
    expect lead_of(orbit, visit.middle - visit.half + 1, region.center) >= range
    expect lead_of(orbit, visit.middle + visit.half - 1, region.center) <= -range
  }
}

test "a visit is only dropped if every site stays dark, and only all lit if none does" (seed: u64) {
  var rng = random.new(seed)
  for _ in 0..10 {
    twilight = any_twilight(edit rng)
    lights = twilight.targets.flat_map(target => twilight.lights(target))
    var visits: List<Visit> = [twilight.visit]
    drop_dark(edit visits, twilight.region, twilight.limits)
    if visits.is_empty() { expect not lights.has(true) }
    if visits.any(visit => visit.is_all_lit) { expect not lights.has(false) }
  }
}

// The satellites cross the equator at about noon and midnight.
fn visits_in_a_week(limits: Limits, count: Size) -> List<Visit> {
  (start, end) = (today.seconds(), today.seconds() + 7 * 86_400)
  orbit = Orbit(Elements {
    epoch: today,
    semi_major_axis_km: 6878.0,
    inclination: 97.4,
    ascending_node: 297.0,
  })

  cruise = Cruise.of(0, orbit, limits, start, end) else panic("not a cruise")
  region = regions_of([Target(40.0, 0.0)], 1)[0]
  visits_to(region, List.filled(count, cruise), [orbit], limits, start, end)
}

test "visits are short and few, and those at night are dropped" {
  all = visits_in_a_week(Limits(45.0, -90.0), 1)
  by_day = visits_in_a_week(Limits(45.0, 10.0), 1)
  expect 4 <= all.size <= 9 and all.all(visit => visit.half < 90)
  is_noon = all.map(visit => 10 <= visit.middle % 86_400 / 3600 < 14)
  expect is_noon.has(true) and is_noon.has(false)
  expect by_day.size == is_noon.count(it => it) and by_day.all(visit => visit.is_all_lit)
}

test "each lane reports its own visits" {
  alone = visits_in_a_week(Limits(45.0, 10.0), 1)
  expect visits_in_a_week(Limits(45.0, 10.0), 11)
    == alone.flat_map(visit => List.filled_by(11, i => Visit { ..visit, cruise: i }))
}
