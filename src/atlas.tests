import random
import ../test/helpers/samples { any_site, between_or_end, target_of }

test "the sites in a circle are listed once each and in order, and no others" (
  seed: u64,
  count: u8,
) {
  var rng = random.new(seed), targets = List<Target>(), found = List<Size>()
  for _ in 0..count { targets.push(target_of(any_site(edit rng))) }
  center = target_of(any_site(edit rng)).position.direction()
  angle = between_or_end(edit rng, 0.0, math.pi)

  atlas = Atlas(targets)
  atlas.list_near(center, Radius(angle), edit found)
  expect found.is_sorted() and found.all(place => place < targets.size)
  expect atlas.origins.sorted() == List.filled_by(targets.size, i => Size(i))
  for place, target in atlas.targets {
    expect target == targets[atlas.origins[place]]
    times_listed = found.count(listed => listed == place)
    distance = target.position.angle_to(center)
    if distance <= angle { expect times_listed == 1 }
    if distance > angle + 0.002 { expect times_listed == 0 }
  }
}

test "a site right on the circle is listed" (seed: u64) {
  var rng = random.new(seed), found = List<Size>()
  target = target_of(any_site(edit rng))
  center = target_of(any_site(edit rng)).position.direction()
  Atlas([target]).list_near(center, Radius(target.position.angle_to(center)), edit found)
  expect found == [0]
}
