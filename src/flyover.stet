// Solves for the window that a visit gives each site, with a site in each lane. cruise.stet
// explains the drop, the lift, the clearance and the pull.
//
// Newton's method only guesses the window's ends and its best second. Since the tilt falls and
// rises just once, a guess is confirmed by the seconds on either side of it. Where those are too
// close to call, the lane says so, and the caller has to settle it.

import masks
import ./cruise { Cruise }
import ./earth { equator_km }
import ./region { Region }
import ./target { Target }
import ./track { Polynomial, Track, bend_of, f32_rounding, slope_of, term_count, value_of }
import ./view { Limits }

pub const tile_size = 16

type TileRow = [F32; tile_size]

// Up to 16 of a region's sites.
pub data Tile {
  in_use: u64,  // This has a bit for each lane that holds a site.
  // A site's direction from the Earth's center, less that of the region's center.
  x: TileRow = [0.0; tile_size],
  y: TileRow = [0.0; tile_size],
  z: TileRow = [0.0; tile_size],
  drop: TileRow = [0.0; tile_size],  // This is from the region's center.
  // This is its distance from the Earth's center, less the equator's.
  rise_km: TileRow = [0.0; tile_size],
  per_km: TileRow = [0.0; tile_size],  // This is one over that distance.
}

pub fn tiles_of(region: Region, targets: [Target]) -> List<Tile> {
  region.origins.chunks(tile_size).map(origins => {
    var tile = Tile { in_use: (u64(1) << origins.size) - 1 }
    for k in 0..tile_size {
      position = targets[origins[min(k, origins.size - 1)]].position
      offset = position.direction().minus(region.center)
      (tile.x[k], tile.y[k], tile.z[k]) = (F32(offset.x), F32(offset.y), F32(offset.z))
      tile.drop[k] = F32(-offset.dot(region.center))
      tile.rise_km[k] = F32(position.length() - equator_km)
      tile.per_km[k] = F32(1.0 / position.length())
    }

    tile
  })
}

// What all the tiles share in one visit.
pub type Flyover {
  track: Track,
  half: F32,
  steepness: F32,  // This is the squared tangent of the most tilt that's allowed.
  max_drop: F32,
  near_drop: F32,
  least_bend: F32,
  excess_doubt: F32,
}

pub fn steepness_of(limits: Limits) -> F64 { limits.max_tilt.to_radians().tan().powi(2) }

pub inline fn Flyover.new(track: Track, half: Int, cruise: Cruise, steepness: F64) -> Flyover {
  depth = steepness * (cruise.max_lift + cruise.near_drop)
  from_track = 2.0 * (F64(track.drop_doubt) * (1.0 + depth) + F64(track.lift_doubt) * depth)
  Flyover {
    track,
    half: F32(half),
    steepness: F32(steepness),
    max_drop: F32(cruise.max_drop) + 2.0 * track.drop_doubt,
    near_drop: F32(cruise.near_drop),
    least_bend: F32(cruise.least_bend),
    excess_doubt: F32(from_track + 16.0 * f32_rounding * cruise.near_drop),
  }
}

// The seconds are counted from the visit's middle. They only allow for the tilt, and not for the
// sun or the ends of the span.
pub data Solved {
  first: [i16; tile_size] = [0; tile_size],
  best: [i16; tile_size] = [0; tile_size],
  last: [i16; tile_size] = [0; tile_size],
  // These have a bit for each site that has such a window, and for each that's too close to call.
  found: u64 = 0,
  unsure: u64 = 0,
}

// `wanted` has a bit for each lane to solve.
pub simd fn Flyover.solve(self, tile: Tile, wanted: u64, edit solved: Solved) {
  drops = @drops_of(tile)

  // The drop is all but a parabola. If even its lowest point is out of reach, there's no window.
  var beyond = [F32(0); tile_size], between = [F32(0); tile_size]
  for k in 0..tile_size {
    x = @inside(-0.5 * drops[1][k] / drops[2][k])
    near = @sample(drops, tile, k, x)
    beyond[k] = (near.drop - @max_drop) * @least_bend - near.slope * near.slope
    between[k] = @inside(x - near.turn / (near.bend * near.clearance)).floor() + 0.5
  }

  in_reach = wanted & ~u64(masks.bitmask_x16(k => beyond[k] > 0.0))
  (solved.found, solved.unsure) = (0, 0)
  if in_reach == 0 { return }

  // If the tilt turns within a second of a point between two seconds, the side that it turns on has
  // the best of them all. The window's ends are about where a parabola through that point meets 0.
  var best = [F32(0); tile_size], opens = [F32(0); tile_size], closes = [F32(0); tile_size]
  var best_margin = [F32(0); tile_size]
  for k in 0..tile_size {
    near = @sample(drops, tile, k, between[k])
    best[k] = between[k] - F32(0.5).copysign(near.turn)
    is_clear = near.turn.abs() - @track.turn_doubt * near.clearance
    is_close = (0.65 * near.bend - @track.turn_doubt) * near.clearance - near.turn.abs()
    best_margin[k] = lesser(lesser(is_clear, is_close), @near_drop - near.drop)

    depth = near.lift + near.drop
    gain = 1.0 - near.drop - @steepness * depth
    per_bend = 1.0 / (near.bend * gain)
    shift = (near.slope * gain - @steepness * depth * near.climb) * per_bend
    width = greater(shift * shift - @excess(near.drop, near.lift) * per_bend, 0.0).sqrt()
    opens[k] = @inside(between[k] - shift - width).round_half_even()
    closes[k] = @inside(between[k] - shift + width).round_half_even()
  }

  var missed_margin = [F32(0); tile_size]
  for k in 0..tile_size {
    missed_margin[k] = lesser(@excess_at(drops, tile, k, best[k]) - @excess_doubt, best_margin[k])
    solved.best[k] = whole(best[k])
  }

  undecided = in_reach & ~u64(masks.bitmask_x16(k => missed_margin[k] > 0.0))
  for _ in 0..max_guesses {
    // A guess and one of its neighbors have to be on opposite sides of the limit.
    var margin = [F32(0); tile_size]
    for k in 0..tile_size {
      (first, first_margin) = @end_near(drops, tile, k, opens[k], -1.0)
      (last, last_margin) = @end_near(drops, tile, k, closes[k], 1.0)
      in_order = lesser(best[k] - first, last - best[k]) + 0.5
      margin[k] =
        lesser(lesser(first_margin, last_margin) - @excess_doubt, lesser(best_margin[k], in_order))
      (solved.first[k], solved.last[k]) = (whole(first), whole(last))
    }

    solved.found = undecided & u64(masks.bitmask_x16(k => margin[k] > 0.0))
    solved.unsure = undecided & ~solved.found
    if solved.unsure == 0 { return }
    for k in 0..tile_size {
      opens[k] = @better_guess(drops, tile, k, opens[k])
      closes[k] = @better_guess(drops, tile, k, closes[k])
    }
  }
}

// Returns the terms of each site's drop.
inline fn Flyover.drops_of(self, tile: Tile) -> [TileRow; term_count] {
  var drops = [[F32(0); tile_size]; term_count]
  for power in 0..term_count {
    for k in 0..tile_size {
      along = tile.x[k].mul_add(
        @track.x[power],
        tile.y[k].mul_add(@track.y[power], tile.z[k] * @track.z[power]),
      )
      drops[power][k] = @track.drop[power] - along
    }
  }

  for k in 0..tile_size { drops[0][k] += tile.drop[k] }
  drops
}

// The parabola is nearly always enough, but the ends of a long window may be seconds from it.
const max_guesses = 3

inline fn Flyover.better_guess(
  self,
  drops: [TileRow; term_count],
  tile: Tile,
  k: Int,
  x: F32,
) -> F32 {
  (before, after) = (@excess_at(drops, tile, k, x - 0.5), @excess_at(drops, tile, k, x + 0.5))
  @inside(x - 0.5 * (before + after) / (after - before)).round_half_even()
}

// The polynomials only hold inside the visit, so a guess has to leave room for its neighbors.
inline fn Flyover.inside(self, x: F32) -> F32 { lesser(greater(x, 1.0 - @half), @half - 1.0) }

// `slope` and `bend` are drop' and drop'', `climb` is lift', and `turn` is clearance (drop' -
// pull).
data Sample { drop: F32, slope: F32, bend: F32, lift: F32, climb: F32, clearance: F32, turn: F32 }

inline fn Flyover.sample(self, drops: [TileRow; term_count], tile: Tile, k: Int, x: F32) -> Sample {
  terms = column(drops, k)
  (drop, slope) = (value_of(terms, x), slope_of(terms, x))
  lift = @lift_at(tile, k, x)
  climb = slope_of(@track.rise_km, x) * tile.per_km[k]
  clearance = (-drop).mul_add(1.0 + lift, lift)
  turn = slope.mul_add(clearance, drop * (drop - 2.0) * climb)
  Sample { drop, slope, bend: bend_of(terms, x), lift, climb, clearance, turn }
}

inline fn Flyover.lift_at(self, tile: Tile, k: Int, x: F32) -> F32 {
  (value_of(@track.rise_km, x) - tile.rise_km[k]) * tile.per_km[k]
}

// This is positive where the tilt is over the limit.
inline fn Flyover.excess(self, drop: F32, lift: F32) -> F32 {
  drop.mul_add(2.0 - drop, -@steepness * (lift + drop) * (lift + drop))
}

inline fn Flyover.excess_at(self, drops: [TileRow; term_count], tile: Tile, k: Int, x: F32) -> F32 {
  @excess(value_of(column(drops, k), x), @lift_at(tile, k, x))
}

// Returns the window's outermost second, and how clearly it's inside while the next one out isn't.
// `outward` is -1 at the window's start, and 1 at its end.
inline fn Flyover.end_near(
  self,
  drops: [TileRow; term_count],
  tile: Tile,
  k: Int,
  guess: F32,
  outward: F32,
) -> (F32, F32) {
  here = @excess_at(drops, tile, k, guess)
  neighbor = if here < 0.0 { guess + outward } else { guess - outward }
  there = @excess_at(drops, tile, k, neighbor)
  (
    if here < 0.0 { guess } else { neighbor },
    lesser(here.abs(), if here < 0.0 { there } else { -there }),
  )
}

inline fn column(rows: [TileRow; term_count], k: Int) -> Polynomial {
  [rows[0][k], rows[1][k], rows[2][k], rows[3][k], rows[4][k], rows[5][k]]
}

inline fn whole(seconds: F32) -> i16 { i16(seconds.to_int_clamped(-32_768, 32_767)) }

inline fn lesser(a: F32, b: F32) -> F32 {
  if a < b { a } else { b }
}

inline fn greater(a: F32, b: F32) -> F32 {
  if a > b { a } else { b }
}
