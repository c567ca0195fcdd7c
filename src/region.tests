import random
import ../test/helpers/samples { any_site, site_under, target_of }

// One region of all the sites, whose center is right over the first. `regions_of` picks a center
// that happens to leave room for the sites' lean, but nothing promises that.
pub fn region_over_first(targets: [Target]) -> Region {
  pins = List.filled_by(targets.size, origin => Pin { direction: [0.0; 3], origin })
  region = region_around(targets[0].position.direction(), pins, targets)
  Region { ..region, origins: pins.map(pin => pin.origin) }
}

fn expect_sound_regions(targets: [Target], max_size: Size) -> List<Region> {
  regions = regions_of(targets, max_size)
  expect regions.flat_map(region => region.origins).sorted()
    == List.filled_by(targets.size, i => Size(i))
  for region in regions {
    expect 1 <= region.origins.size <= max_size and region.radius <= max_radius
    for origin in region.origins {
      expect targets[origin].position.angle_to(region.center) <= region.radius + 1e-12
    }
  }

  regions
}

test "each site is in one region, and inside its circle" (seed: u64, count: u8) {
  var rng = random.new(seed), targets = List<Target>()
  city = target_of(any_site(edit rng)).position
  for _ in 0..count { targets.push(target_of(site_under(edit rng, city))) }
  _ = expect_sound_regions(targets, rng.between(1, 40))
}

test "a crowd on one spot is divided too" {
  expect expect_sound_regions(List.filled(2 * parallel_size, Target(45.0, 7.0)), 1024).size == 8
}

test "neighbors share a region" {
  targets = [Target(38.7, -9.1), Target(-1.3, 36.8), Target(41.1, -8.6), Target(0.3, 32.6)]
  expect expect_sound_regions(targets, 4).map(region => region.origins.sorted()).sorted()
    == [[0, 2], [1, 3]]
}
