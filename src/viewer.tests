import random
import ./view { view_at }
import ../test/helpers/samples { any_elements, any_site, target_of, today }

// Some of the seconds are thousands of years from the epoch.
test "a view has the same bits as view_at's, whatever is in the other lanes" (
  seed: u64,
  count: u8,
) {
  var rng = random.new(seed), orbits = List<Orbit>(), sites = List<Target>()
  for _ in 0..5 {
    orbits.push(Orbit(any_elements(edit rng, today)))
    sites.push(target_of(any_site(edit rng)))
  }

  var passes = List<Pass>(), expected = List.filled(5, List<Window>())
  for _ in 0..count {
    offset = if rng.chance(0.2) { rng.between(-1 << 39, 1 << 39) } else { rng.below(1200) }
    (site, satellite, second) = (rng.below(5), rng.below(5), today.seconds() + offset)
    passes.push(Pass { site, satellite, start: second - 1, end: second + 2, best: second })
    best = Moment.from_seconds(second)
    view = view_at(orbits[satellite], sites[site], second)
    expected[site].push(Window { satellite, start: best - 1s, end: best + 2s, best, view })
  }

  var windows = List.filled(5, List<Window>())
  add_windows(passes, orbits, sites, edit windows)
  expect windows == expected
}
