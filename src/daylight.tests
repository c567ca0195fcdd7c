import random
import ./flyover { tiles_of }
import ./region { Region, region_over_first }
import ./target { Target }
import ../test/helpers/samples { any_site, between, sites_around, target_of, today }

fn sun_height(target: Target, second: Int) -> F64 {
  90.0 - sun_at(second).angle_to(target.up).to_degrees()
}

test "the lit part of a window is what trying every second gives" (seed: u64) {
  var rng = random.new(seed)
  distance = if rng.chance(0.2) { 1 << 39 } else { 1 << 25 }
  visit = Visit {
    cruise: 0,
    middle: today.seconds() + rng.between(-distance, distance),
    half: rng.between(3, 500),
  }

  first = rng.between(-visit.half, visit.half)
  last = rng.between(first, visit.half)

  // A third of the sites have their noon in the visit, so their light turns round.
  site = any_site(edit rng)
  sun = sun_at(visit.middle)
  target = if rng.chance(0.33) {
    Target(site.latitude, sun.y.atan2(sun.x).to_degrees())
  } else {
    target_of(site)
  }

  edge = sun_height(target, visit.middle + rng.between(-visit.half, visit.half))
  limits = Limits(90.0, (edge + each(0.0, between(edit rng, -0.01, 0.01))).clamp(-90.0, 90.0))

  lit = List
    .filled_by(last + 1 - first, i => first + i)
    .filter(x => sun_height(target, visit.middle + x) >= limits.min_sun)
  match Daylight(visit, limits).lit_part(target.up, first, last) {
    :seconds(from, to) => expect lit == List.filled_by(to + 1 - from, i => from + i)
    :dark => expect lit == []
    :unsure => {}
  }
}

test "a window is cut at dawn and at dusk" {
  visit = Visit { cruise: 0, middle: today.seconds(), half: 100 }
  for (longitude, lit) in [(-15.0, Lit.seconds(8, 40)), (140.0, Lit.seconds(-40, 7))] {
    target = Target(0.0, longitude)
    limit = (sun_height(target, visit.middle + 7) + sun_height(target, visit.middle + 8)) / 2.0
    expect Daylight(visit, Limits(90.0, limit)).lit_part(target.up, -40, 40) == lit
  }
}

// A visit in which one site usually has only just enough light at one end, or only just lacks it.
pub data Twilight { targets: List<Target>, region: Region, visit: Visit, limits: Limits }

pub fn any_twilight(edit rng: random.Rng) -> Twilight {
  site = any_site(edit rng)
  targets = sites_around(edit rng, site)
  distance = if rng.chance(0.2) { 1 << 39 } else { 1 << 25 }
  visit = Visit {
    cruise: 0,
    middle: today.seconds() + rng.between(-distance, distance),
    half: rng.between(1, if rng.chance(0.5) { 10 } else { scout.max_half }),
  }

  end = visit.middle + if rng.chance(0.5) { visit.half } else { -visit.half }
  edge = sun_height(targets[rng.below(targets.size)], end)
  min_sun = match rng.below(3) {
    0 => edge
    1 => edge.nextafter(90.0)
    else => (edge + between(edit rng, -10.0, 10.0)).clamp(-90.0, 90.0)
  }

  Twilight { targets, region: region_over_first(targets), visit, limits: Limits(90.0, min_sun) }
}

// Whether the site is lit, at each end of the visit and at seven times in between.
pub fn Twilight.lights(self, target: Target) -> List<Bool> {
  List.filled_by(
    9,
    i => sun_height(target, @visit.middle + (i - 4) * @visit.half / 4) >= @limits.min_sun,
  )
}

fn Twilight.sorted_out(self) -> (u64, u64) {
  tile = tiles_of(@region, @targets)[0]
  (lit, dark) = Daylight(@visit, @limits).sort_out(tile, @region.center)
  (lit & tile.in_use, dark & tile.in_use)
}

test "a site is only called lit or dark if it stays so all visit" (seed: u64) {
  var rng = random.new(seed)
  for _ in 0..10 {
    twilight = any_twilight(edit rng)
    (lit, dark) = twilight.sorted_out()
    for k, target in twilight.targets {
      if (lit >> k) & 1 == 1 { expect not twilight.lights(target).has(false) }
      if (dark >> k) & 1 == 1 { expect not twilight.lights(target).has(true) }
    }
  }
}

// It's noon along this meridian, so the sun sinks by a degree for each degree north.
fn at_noon(latitudes: [F64], min_sun_at: F64) -> Twilight {
  sun = sun_at(today.seconds())
  east = sun.y.atan2(sun.x).to_degrees()
  targets = latitudes.map(north => Target(north, east))
  Twilight {
    targets,
    region: region_over_first(targets),
    visit: Visit { cruise: 0, middle: today.seconds(), half: 5 },
    limits: Limits(90.0, sun_height(Target(min_sun_at, east), today.seconds())),
  }
}

test "sites well to either side of the limit are sorted out, and one that's on it isn't" {
  expect at_noon([45.0, 44.0, 46.0, 43.0], min_sun_at: 45.0).sorted_out() == (0b1010, 0b0100)
}

// On a round Earth, this site would be at 44.81 degrees.
test "a site whose horizon leans away from the sun isn't called lit" {
  expect at_noon([45.0], min_sun_at: 44.95).sorted_out() == (0, 0)
}

// The parabola is all but exact here, so only the sun's own rounding is left.
test "a second that's right on the limit is too close to call, in a short visit far from today" (
  seed: u64,
) {
  var rng = random.new(seed)
  visit = Visit { cruise: 0, middle: rng.between(-1 << 39, 1 << 39), half: 2 }
  target = target_of(any_site(edit rng))
  limits = Limits(90.0, sun_height(target, visit.middle + 1))
  expect Daylight(visit, limits).lit_part(target.up, 1, 1) == :unsure
}
