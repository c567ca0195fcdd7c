import random
import ../test/helpers/samples { any_elements, today }

test "the polynomials follow the sine and the cosine" {
  for step in -500..=500 {
    angle = F64(step) * pi / 100.0
    sines = sines_of([angle; lane_count])
    expect sines.sin[0].is_near(angle.sin(), 1e-14) and sines.cos[0].is_near(angle.cos(), 1e-14)
  }
}

test "each lane has its own satellite's position, whatever flies beside it" (
  seed: u64,
  last: Lane,
) {
  var rng = random.new(seed), orbits = List<Orbit>()
  for _ in 0..=last { orbits.push(Orbit(any_elements(edit rng, today))) }
  second = today.seconds() + rng.below(1200)

  positions = Formation(orbits).positions_at(second)
  for lane, orbit in orbits {
    expected = orbit.position_at(second)
    expect positions.of(lane).minus(expected).length() < 1e-12 * expected.length()
  }
}
