import random
import ./lanes { Formation }
import ./orbit { Elements, Orbit }
import ../test/helpers/samples { any_elements, today }

// The path of the cell that starts at `first`.
pub fn path_of(orbit: Orbit, first: Int) -> Path {
  var nodes = [Vector { x: 0.0, y: 0.0, z: 0.0 }; node_count], path = Path {}
  formation = Formation([orbit])
  for node in 0..node_count {
    middle = first + middle_second + (node - margin_cells) * cell_seconds
    nodes[node] = formation.positions_at(middle).of(0)
  }

  path.fit(nodes)
  path
}

fn worst_error_km(orbit: Orbit, first: Int) -> F64 {
  path = path_of(orbit, first)
  var worst = 0.0
  for k in 0..cell_seconds {
    worst = max(worst, path.at(k).minus(orbit.position_at(first + k)).length())
  }

  worst
}

test "a path is within a tenth of a millimeter at the lowest and fastest perigee" {
  orbit = Orbit(Elements {
    epoch: today,
    semi_major_axis_km: 753_239.0,
    eccentricity: 1.0 - 6478.2 / 753_239.0,
    inclination: each(0.0, 90.0, 180.0),
  })

  for offset in -400..400 by 25 {
    expect worst_error_km(orbit, today.seconds() + offset) < 1e-7
  }
}

// Weeks from the epoch, an angle's last bit is worth 6e-14 radians. Out near the moon, a few of
// those come to more than the polynomial's own error.
fn expect_close_path(seed: u64) {
  var rng = random.new(seed)
  orbit = Orbit(any_elements(edit rng, today))
  first = today.seconds() + rng.below(1200)
  expect worst_error_km(orbit, first) < max(1e-7, 3e-13 * orbit.position_at(first).length())
}

test "a path follows any orbit" (seed: u64) { expect_close_path(seed) }

test "a path 1.47 million km out is only off by rounding" {
  expect_close_path(13398647702977203549)
}

test "a path follows the sun from cell to cell" (first: i32) {
  var suns = Path {}
  suns.fit_sun(first)
  for k in 0..cell_seconds {
    expect suns.at(k).minus(earth.sun_at(Int(first) + k * cell_seconds)).length() < 1e-11
  }
}
