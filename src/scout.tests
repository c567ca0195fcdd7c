import random
import ./cruise { any_cruise }
import ./daylight { any_twilight }
import ./orbit { Elements }
import ./region { regions_of }
import ./target { Target }
import ../tests/samples { between, site_under, target_of, today }

test "a satellite is only in range of a region during a visit" (seed: u64) {
  set_time_limit(120s)
  var rng = random.new(seed)
  start = today.seconds() + rng.below(40_000_000)
  end = start + rng.between(1, 86_400)
  (cruise, orbit, _) = any_cruise(edit rng, start)
  site = site_under(edit rng, orbit.position_at(rng.between(start, end)))
  neighbor = Target(site.latitude, site.longitude + between(edit rng, 0.0, 9.0))
  region = regions_of([target_of(site), neighbor], 2)[0]

  visits = visits_to(region, [cruise], [orbit], Limits(30.0, -90.0), start, end)
  for i in 1..visits.size { expect visits[i].middle - visits[i - 1].middle > 4000 }

  // The steps are as long as they can be without jumping into range.
  var second = start
  while second < end {
    gap = orbit.position_at(second).angle_to(region.center) - cruise.reach - region.radius
    if gap < -1e-4 {
      expect visits.any(visit => (second - visit.middle).abs() < visit.half)
    }

    second += max(1, whole(gap / orbit.fastest_turn()))
  }
}

test "a visit is only dropped if every site stays dark, and only all lit if none does" (seed: u64) {
  var rng = random.new(seed)
  for _ in 0..10 {
    twilight = any_twilight(edit rng)
    lights = twilight.targets.flat_map(target => twilight.lights(target))
    var visits: List<Visit> = [twilight.visit]
    drop_dark(edit visits, twilight.region, twilight.limits)
    if visits.is_empty() { expect not lights.has(true) }
    if visits.any(visit => visit.is_all_lit) { expect not lights.has(false) }
  }
}

// The satellites cross the equator at about noon and midnight.
fn visits_in_a_week(limits: Limits, count: Size) -> List<Visit> {
  (start, end) = (today.seconds(), today.seconds() + 7 * 86_400)
  orbit = Orbit(Elements {
    epoch: today,
    semi_major_axis_km: 6878.0,
    inclination: 97.4,
    ascending_node: 297.0,
  })

  cruise = Cruise.of(0, orbit, limits, start, end) else panic("not a cruise")
  region = regions_of([Target(40.0, 0.0)], 1)[0]
  visits_to(region, List.filled(count, cruise), [orbit], limits, start, end)
}

test "visits are short and few, and those at night are dropped" {
  all = visits_in_a_week(Limits(45.0, -90.0), 1)
  by_day = visits_in_a_week(Limits(45.0, 10.0), 1)
  expect 4 <= all.size <= 9 and all.all(visit => visit.half < 90)
  is_noon = all.map(visit => 10 <= visit.middle % 86_400 / 3600 < 14)
  expect is_noon.has(true) and is_noon.has(false)
  expect by_day.size == is_noon.count(it => it) and by_day.all(visit => visit.is_all_lit)
}

test "each lane reports its own visits" {
  alone = visits_in_a_week(Limits(45.0, 10.0), 1)
  expect visits_in_a_week(Limits(45.0, 10.0), 11)
    == alone.flat_map(visit => List.filled_by(11, i => Visit { ..visit, cruise: i }))
}
