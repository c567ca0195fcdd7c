// Groups the sites into small regions, so that the work of following a satellite is shared by all
// the sites that it flies over together.

import parallel
import ./target { Target }
import ./vector { Vector }

// In radians at the Earth's center. This is about 500 km.
pub const max_radius = 0.08

pub type Region {
  // Each site's position in the caller's list, with neighbors together.
  pub readonly origins: List<Size>,
  pub readonly center: Vector,  // This is a unit vector.
  pub readonly radius: F64,     // Every site is within this angle of the center.
}

// A site's direction from the Earth's center. It only guides the grouping, so it can be rough.
data Pin { direction: [F32; 3], origin: Size }

// A list of pins that's this long is worth a second core.
const parallel_size = 4096

pub spec fn is_in_a_region(origin: Int, regions: [Region]) -> Bool {
  any region in regions { region.origins.any(it => it == origin) }
}

spec fn is_pinned(origin: Int, pins: [Pin]) -> Bool { pins.count(pin => pin.origin == origin) > 0 }

// Every site is in one region, and no region has more than `max_size` of them.
pub fn regions_of(targets: [Target], max_size: Size) -> List<Region> {
  require max_size > 0

  claim every origin in 0..targets.size { is_in_a_region(origin, result) }

  var pins = List.filled_by(targets.size, origin => {
    up = targets[origin].up
    Pin { direction: [F32(up.x), F32(up.y), F32(up.z)], origin }
  })

  divide(edit pins, targets, max_size)
}

// Cuts the box around the pins until each part is small enough.
// allow(may-not-terminate): each cut leaves at most three quarters of the box, or half of the pins.
fn divide(edit pins: [Pin], targets: [Target], max_size: Size) -> List<Region> {
  claim every origin: Size {
    if is_pinned(origin, old pins) { is_in_a_region(origin, result) }
  }

  if pins.is_empty() { return [] }
  var low = copy pins[0].direction, high = copy pins[0].direction
  for pin in pins {
    for axis in 0..3 {
      low[axis] = if pin.direction[axis] < low[axis] { pin.direction[axis] } else { low[axis] }
      high[axis] = if pin.direction[axis] > high[axis] { pin.direction[axis] } else { high[axis] }
    }
  }

  var longest = 0
  for axis in 1..3 {
    if high[axis] - low[axis] > high[longest] - low[longest] { longest = axis }
  }

  length = F64(high[longest] - low[longest])
  if pins.size <= max_size and length <= 2.0 * max_radius {
    middle = Vector { x: F64(low[0] + high[0]), y: F64(low[1] + high[1]), z: F64(low[2] + high[2]) }
    region = region_around(middle.direction(), pins, targets)
    if region.radius <= max_radius {
      return [Region { ..region, origins: winding_through(edit pins, low, high) }]
    }
  }

  // Sites that are all but on top of each other can be divided anywhere.
  cut = if length < 1e-3 {
    pins.size / 2
  } else {
    partition(edit pins, longest, gap_in(pins, longest, low[longest], high[longest]))
  }

  divide_both(edit pins[..cut], edit pins[cut..], targets, max_size)
}

fn divide_both(
  edit left: [Pin],
  edit right: [Pin],
  targets: [Target],
  max_size: Size,
) -> List<Region> {
  claim every origin: Size {
    if is_pinned(origin, old left) or is_pinned(origin, old right) {
      is_in_a_region(origin, result)
    }
  }

  if min(left.size, right.size) < parallel_size {
    return divide(edit left, targets, max_size) + divide(edit right, targets, max_size)
  }

  (first, second) = parallel.both_complete(
    () => divide(edit left, targets, max_size),
    () => divide(edit right, targets, max_size),
  )
  first + second
}

// Returns a place between `low` and `high` that has few pins, so that a cut there is unlikely to go
// through a city. It's in the middle half, which keeps the recursion shallow.
fn gap_in(pins: [Pin], axis: Int, low: F32, high: F32) -> F32 {
  var counts = [0; 32]
  step = (high - low) / 32.0
  for i in 0..pins.size by pins.size.ceil_div(512) {
    counts[((pins[i].direction[axis] - low) / step).to_int_clamped(0, 31)] += 1
  }

  var emptiest = 16
  for distance in 1..8 {
    for bin in [16 - distance, 16 + distance] {
      if 2 * counts[bin] < counts[emptiest] { emptiest = bin }
    }
  }

  low + (F32(emptiest) + 0.5) * step
}

// Moves the pins that are below `limit` on an axis to the front, and returns their number.
fn partition(edit pins: [Pin], axis: Int, limit: F32) -> Size {
  claim is_permutation(pins, old pins)

  var below = 0
  for i in 0..pins.size {
    is_below = pins[i].direction[axis] < limit
    pins.swap(below, i)
    below += Int(is_below)
  }

  below
}

// The sites in a vector's lanes should be close together, so that a satellite sees all of them or
// none. This winds to and fro across the box, in strips that are as wide as this many sites are.
const neighborhood = 8

fn winding_through(edit pins: [Pin], low: [F32; 3], high: [F32; 3]) -> List<Size> {
  claim every origin: Size {
    if is_pinned(origin, old pins) { result.any(it => it == origin) }
  }

  if pins.size > neighborhood {
    var axes = [0, 1, 2]
    axes.sort_by(axis => low[axis] - high[axis])
    (along, across) = (axes[0], axes[1])
    strips = F32((pins.size / neighborhood).isqrt())
    (strip_scale, step_scale) =
      (strips / (high[across] - low[across]), 32.0 / (high[along] - low[along]))
    pins.sort_by_int(pin => {
      strip = ((pin.direction[across] - low[across]) * strip_scale).to_int_clamped(0, 1023)
      step = ((pin.direction[along] - low[along]) * step_scale).to_int_clamped(0, 31)
      32 * strip + if strip % 2 == 0 { step } else { 31 - step }
    })
  }

  pins.map(pin => pin.origin)
}

fn region_around(center: Vector, pins: [Pin], targets: [Target]) -> Region {
  var chord = 0.0
  for pin in pins {
    chord = max(chord, targets[pin.origin].position.direction().minus(center).length())
  }

  Region { origins: [], center, radius: 2.0 * (chord / 2.0).asin() }
}
