// Cuts a window down to the seconds in which the sun is high enough, in a visit near dawn or dusk.

import masks
import ./earth { sun_at, turn_rate }
import ./flyover { Tile, tile_size }
import ./scout { Visit }
import ./target { lean }
import ./vector { Vector }
import ./view { Limits }

// A parabola through the sun's directions at the ends of a visit and in its middle.
pub type Daylight {
  before: Vector,
  middle: Vector,
  after: Vector,
  per_half: F64,
  min_sun: F64,  // This is a sine.
  doubt: F64,
  // The sine of the sun's height stays within this of its height over a round Earth in mid-visit.
  swing: F32,
}

pub fn Daylight.new(visit: Visit, limits: Limits) -> Daylight {
  Daylight {
    before: sun_at(visit.middle - visit.half),
    middle: sun_at(visit.middle),
    after: sun_at(visit.middle + visit.half),
    per_half: 1.0 / F64(visit.half),
    min_sun: limits.min_sun.to_radians().sin(),
    // The first term is twice the parabola's error, and the second covers rounding.
    doubt: (turn_rate * F64(visit.half)).powi(3) / 6.0 + 1e-9,
    swing: F32(turn_rate * F64(visit.half) + lean),
  }
}

// Returns two masks of a tile's sites: those that stay lit all visit, and those that stay dark.
pub inline fn Daylight.sort_out(self, tile: Tile, center: Vector) -> (u64, u64) {
  (x, y, z) = (F32(@middle.x), F32(@middle.y), F32(@middle.z))
  at_center = F32(@middle.dot(center) - @min_sun)
  var light = [F32(0); tile_size]
  for k in 0..tile_size {
    light[k] = at_center + tile.x[k] * x + tile.y[k] * y + tile.z[k] * z
  }

  (u64(masks.bitmask_x16(k => light[k] > @swing)), u64(masks.bitmask_x16(k => light[k] < -@swing)))
}

// The first and the last second that are lit.
pub type Lit = seconds(Int, Int) | dark | unsure

// Seconds are counted from the visit's middle.
pub fn Daylight.lit_part(self, up: Vector, first: Int, last: Int) -> Lit {
  (before, middle, after) = (@before.dot(up), @middle.dot(up), @after.dot(up))
  slope = 0.5 * (after - before) * @per_half
  bend = (0.5 * (after + before) - middle) * @per_half * @per_half
  light = Parabola { level: middle - @min_sun, slope, bend }

  // If the light turns round inside the window, it may cross the limit twice.
  (at_first, at_last) = (light.at(first), light.at(last))
  sag = 0.25 * bend.abs() * F64(last - first).powi(2)
  if min(at_first, at_last) > @doubt + sag { return :seconds(first, last) }
  if max(at_first, at_last) < -@doubt - sag { return :dark }
  if (at_last - at_first).abs() < 4.0 * sag { return :unsure }
  if min(at_first.abs(), at_last.abs()) <= @doubt { return :unsure }
  if (at_first > 0.0) == (at_last > 0.0) {
    return if at_first > 0.0 { :seconds(first, last) } else { :dark }
  }

  var lit = if at_first > 0.0 { first } else { last }, dark = first + last - lit
  while (lit - dark).abs() > 1 {
    second = (lit + dark) / 2
    if light.at(second) > 0.0 { lit = second } else { dark = second }
  }

  if min(light.at(lit), -light.at(dark)) <= @doubt { return :unsure }
  if lit < dark { :seconds(first, lit) } else { :seconds(lit, last) }
}

type Parabola { level: F64, slope: F64, bend: F64 }

fn Parabola.at(self, x: Int) -> F64 { @level + F64(x) * (@slope + F64(x) * @bend) }
