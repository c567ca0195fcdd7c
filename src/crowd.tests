import random
import ./cruise { any_cruise }
import ./findings { Request }
import ./region { regions_of }
import ./span { Span }
import ./viewer
import ../test/helpers/samples { between, between_or_end, site_under, today }

test "a crowd gets the same windows as when each has a lane of its own" (seed: u64, count: u8) {
  var rng = random.new(seed), targets = List<Target>()
  start = today.seconds() + if rng.chance(0.2) { rng.between(-1 << 38, 1 << 38) } else { 0 }
  (cruise, orbit, limits) = any_cruise(edit rng, start)
  city = site_under(edit rng, orbit.position_at(start + rng.below(1000)))
  spread = between_or_end(edit rng, 0.0, 3.0)
  for _ in 0..=count {
    north = (city.latitude + between(edit rng, -spread, spread)).clamp(-90.0, 90.0)
    targets.push(Target(north, city.longitude + between(edit rng, -spread, spread)))
  }

  region = regions_of(targets, 256)[0]
  span = Span(Moment.from_seconds(start), Moment.from_seconds(start + rng.below(86_400)))
  request = Request { orbits: [orbit], targets, limits, span }
  findings = Findings([cruise], region, request)
  sites = region.origins.map(origin => targets[origin])
  var found = List.filled(sites.size, List<Window>())
  var expected = List.filled(sites.size, List<Window>())
  add_windows(findings, [cruise], sites, [orbit], Almanac.blank(), edit found)
  viewer.add_windows(findings.passes([cruise]), [orbit], sites, edit expected)
  expect found == expected
  expect findings.counts(region)[..sites.size] == found.map(windows => Int(windows.size))
}
