import random
import ./target { Target }
import ../tests/samples { any_site, between, target_of, today }

fn sun_height(target: Target, second: Int) -> F64 {
  90.0 - sun_at(second).angle_to(target.up).to_degrees()
}

test "the lit part of a window is what trying every second gives" (seed: u64) {
  var rng = random.new(seed)
  distance = if rng.chance(0.2) { 1 << 39 } else { 1 << 25 }
  visit = Visit {
    cruise: 0,
    middle: today.seconds() + rng.between(-distance, distance),
    half: rng.between(3, 500),
  }

  first = rng.between(-visit.half, visit.half)
  last = rng.between(first, visit.half)

  // A third of the sites have their noon in the visit, so their light turns round.
  site = any_site(edit rng)
  sun = sun_at(visit.middle)
  target = if rng.chance(0.33) {
    Target(site.latitude, sun.y.atan2(sun.x).to_degrees())
  } else {
    target_of(site)
  }

  edge = sun_height(target, visit.middle + rng.between(-visit.half, visit.half))
  limits = Limits(90.0, (edge + each(0.0, between(edit rng, -0.01, 0.01))).clamp(-90.0, 90.0))

  lit = List
    .filled_by(last + 1 - first, i => first + i)
    .filter(x => sun_height(target, visit.middle + x) >= limits.min_sun)
  match Daylight(visit, limits).lit_part(target.up, first, last) {
    :seconds(from, to) => expect lit == List.filled_by(to + 1 - from, i => from + i)
    :dark => expect lit == []
    :unsure => {}
  }
}

test "a window is cut at dawn and at dusk" {
  visit = Visit { cruise: 0, middle: today.seconds(), half: 100 }
  for (longitude, lit) in [(-15.0, Lit.seconds(8, 40)), (140.0, Lit.seconds(-40, 7))] {
    target = Target(0.0, longitude)
    limit = (sun_height(target, visit.middle + 7) + sun_height(target, visit.middle + 8)) / 2.0
    expect Daylight(visit, Limits(90.0, limit)).lit_part(target.up, -40, 40) == lit
  }
}
