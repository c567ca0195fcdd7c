import ./earth

fn expect_exact(almanac: Almanac, first: Int, count: Size) {
  var suns = List.filled(count, vector.zero)
  almanac.look_up(first, edit suns)
  expect suns == List.filled_by(count, i => earth.sun_at(first + i))
}

test "an almanac has the sun's exact direction, inside its span and out" (
  start: i32,
  offset: i8,
  count: u8,
) {
  almanac = each(Almanac.blank(), Almanac(start, Int(start) + 100))
  expect_exact(almanac, Int(start) + Int(offset), count % 40)
}

test "a long almanac is filled to its end" { expect_exact(Almanac(-5, 10_001), -5, 10_006) }
