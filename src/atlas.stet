// The sites, arranged so that those near a satellite can be listed without visiting the rest.

import masks
import math
import ./earth
import ./target { Target }
import ./vector { Vector }

const band_count = 1024
const batch_size = 16

// A dot product of two unit vectors in F32 is off by less than this.
const rounding = 1e-6

// A site's place is its position from south to north.
pub type Atlas {
  pub readonly targets: List<Target>,  // These are by place.
  pub readonly origins: List<Size>,    // Each place's position in the caller's list.
  pub readonly lowest_km: F64,         // No site is closer than this to the Earth's center.
  // The sites' directions from the Earth's center, by place, and then a batch of padding.
  x: List<F32>,
  y: List<F32>,
  z: List<F32>,
  // The first place in each of the bands that z is cut into, and then the number of sites.
  band_starts: List<Size>,
}

pub fn Atlas.new(targets: [Target]) -> Atlas {
  directions = targets.map(target => target.position.direction())
  var order = List.filled_by(targets.size, i => Size(i))
  order.sort_by_int(i => band_of(directions[i].z))

  padding = List.filled(batch_size, F32(0))
  Atlas {
    targets: order.map(i => targets[i]),
    origins: order,
    lowest_km: targets.map(target => target.position.length()).min_by(km => km)
      else earth.equator_km,
    x: order.map(i => F32(directions[i].x)) + padding,
    y: order.map(i => F32(directions[i].y)) + padding,
    z: order.map(i => F32(directions[i].z)) + padding,
    band_starts: List.filled_by(
      band_count + 1,
      band => order.partition_point(i => band_of(directions[i].z) < band),
    ),
  }
}

// Heights beyond a pole are in that pole's band.
inline fn band_of(z: F64) -> Int {
  ((z + 1.0) * F64(band_count / 2)).to_int_clamped(0, band_count - 1)
}

// The size of a circle on the globe.
pub type Radius { cos: F32, chord: F64 }

// Takes the angle at the Earth's center, in radians.
pub fn Radius.new(angle: F64) -> Radius {
  require 0.0 <= angle <= math.pi

  Radius { cos: F32(angle.cos() - rounding), chord: 2.0 * (angle / 2.0).sin() + rounding }
}

// Fills `found` with the place of every site within the radius of a unit vector, in rising order.
// It may add sites that are a hair outside.
pub inline fn Atlas.list_near(self, center: Vector, radius: Radius, edit found: List<Size>) {
  found.clear()
  (x, y, z) = (F32(center.x), F32(center.y), F32(center.z))
  end = @band_starts[band_of(center.z + radius.chord) + 1]
  var at = @band_starts[band_of(center.z - radius.chord)]
  while at < end {
    (xs, ys, zs) = (@x[at..at + batch_size], @y[at..at + batch_size], @z[at..at + batch_size])
    var near = u64(masks.bitmask_x16(k => xs[k] * x + ys[k] * y + zs[k] * z >= radius.cos))
    while near != 0 {
      place = at + masks.first_set_bit(near)
      if place < end { found.push(place) }
      near = masks.clear_first_set_bit(near)
    }

    at += batch_size
  }
}
