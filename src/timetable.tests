import random
import ./orbit { Elements }
import ./search { search }
import ./span { Span }
import ./view { Limits, view_at }
import ../test/helpers/samples { any_elements, between_or_end, site_under, sites_around, today }

expect day_seconds % leg_seconds == 0

test "each chance is inside an approach that isn't ruled out" (seed: u64) {
  set_time_limit(120s)
  var rng = random.new(seed)
  day = day_of(today.seconds())
    + if rng.chance(0.2) { rng.between(-6_000_000, 6_000_000) } else { rng.below(400) }
  second = day * day_seconds + rng.below(day_seconds)
  orbit = Orbit(any_elements(edit rng, Moment.from_seconds(second)))
  city = site_under(edit rng, orbit.position_at(second))
  sites = sites_around(edit rng, city)

  // Half the time, one second only just meets both limits.
  view = view_at(orbit, sites[0], second)
  limits = if rng.chance(0.5) {
    Limits(view.tilt, view.sun)
  } else {
    Limits(between_or_end(edit rng, 0.0, 90.0), between_or_end(edit rng, -90.0, 30.0))
  }

  span = Span(
    Moment.from_seconds(max(second - 3000, day * day_seconds)),
    Moment.from_seconds(min(second + 3000, (day + 1) * day_seconds)),
  )
  cameras = [Camera(orbit, limits.max_tilt, 1.0, 1, 1)]
  orders = sites.map(site => Order { site, limits, span, priority: 0 })
  var timetable = Timetable(cameras, orders)
  expect timetable.approaches(0, day) is none
  timetable.add(day, List.filled_by(orders.size, place => Size(place)))
  for place, schedule in search([orbit], sites, limits, span) {
    approaches = timetable.approaches(place, day) else panic("the day wasn't added")
    for i in 1..approaches.size {
      (end, start) = (approaches[i - 1].end, approaches[i].start)
      expect end < start or (end == start and end % leg_seconds == 0)
    }

    site = sites[place]
    reach = reach_of(orbit, limits.max_tilt, site.position.length())
    min_sun = limits.min_sun.to_radians().sin()
    kept = approaches.filter(
      it => not it.is_dark_at(site, min_sun) and not it.is_wide_of(site, orbit, reach)
    )
    for window in schedule.windows {
      for chance in window.start.seconds()..window.end.seconds() {
        expect kept.any(it => it.start <= chance < it.end)
      }
    }
  }
}

test "a day is only listed for the regions that need it, and those are the ones that it keeps" {
  orbit = Orbit(Elements { epoch: today, semi_major_axis_km: 6995.0, inclination: 97.86 })
  (limits, span) = (Limits(40.0, 15.0), Span(today, today + 24h))
  orders =
    [0.0, 90.0, 180.0].map(east => Order { site: Target(0.0, east), limits, span, priority: 0 })
  (cameras, day) = ([Camera(orbit, 45.0, 1.0, 1, 1)], day_of(today.seconds()))
  var timetable = Timetable(cameras, orders)
  timetable.add(day, [0, 1])
  expect [0, 1, 2].filter(place => timetable.approaches(place, day) is not none) == [0, 1]
  timetable.keep_only(day, [1])
  expect [0, 1, 2].filter(place => timetable.approaches(place, day) is not none) == [1]
  timetable.keep_only(day, [])
  expect timetable.days.is_empty()
}

test "a region is listed even if only its rim is in reach, at the very end of a cell" (seed: u64) {
  var rng = random.new(seed)
  midnight = day_of(today.seconds()) * day_seconds
  second = midnight + rng.between(1, day_cells) * cell_seconds - 1
  camera =
    Camera(Orbit(any_elements(edit rng, today)), between_or_end(edit rng, 0.0, 90.0), 1.0, 1, 1)

  // The center is straight ahead of the satellite.
  below = camera.orbit.position_at(second).direction()
  next = camera.orbit.position_at(second + 1)
  ahead = next.minus(scaled(below, next.dot(below))).direction()
  angle = reach_of(camera.orbit, camera.max_tilt, innermost_km) + max_radius
  center = scaled(below, angle.cos()).minus(scaled(ahead, -angle.sin()))
  stretches = stretches_near(Atlas([Target.toward(center)]), camera, midnight)
  expect stretches.any(it => it.start <= second < it.end)
}

fn scaled(v: Vector, factor: F64) -> Vector {
  Vector { x: v.x * factor, y: v.y * factor, z: v.z * factor }
}
