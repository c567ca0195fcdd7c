import random
import ./view { view_at }
import ../tests/samples { any_elements, any_site, target_of, today }

// Some of the seconds are thousands of years from the epoch.
test "a view has the same bits as view_at's, whatever is in the other lanes" (
  seed: u64,
  count: u8,
) {
  var rng = random.new(seed), orbits = List<Orbit>(), snapshots = List<Snapshot>()
  for _ in 0..5 { orbits.push(Orbit(any_elements(edit rng, today))) }
  for _ in 0..count % 30 {
    offset = if rng.chance(0.2) { rng.between(-1 << 39, 1 << 39) } else { rng.below(1200) }
    snapshots.push(Snapshot { satellite: rng.below(5), second: today.seconds() + offset })
  }

  develop(edit snapshots, orbits)
  target = target_of(any_site(edit rng))
  for i, snapshot in snapshots {
    found = views_of(target, snapshots, k => (i + k) % snapshots.size).of(0)
    expect found == view_at(orbits[snapshot.satellite], target, snapshot.second)
  }
}
