import random
import ./cruise { Measured }
import ./scout
import ./track { Outing, any_outing }
import ./view { View, view_at }

fn Outing.views(self, site: Int) -> List<View> {
  target = @targets[@region.origins[site]]
  List.filled_by(2 * @visit.half + 1, i => view_at(@orbit, target, @visit.middle - @visit.half + i))
}

// Compares each site that isn't too close to call with every second, and returns what was solved.
fn Outing.expect_exact(self) -> Solved {
  var solved = Solved {}
  flyover = Flyover(@track(), @visit.half, @cruise, steepness_of(@limits))
  tile = tiles_of(@region, @targets)[0]
  flyover.solve(tile, tile.in_use, edit solved)
  for site in 0..@region.origins.size {
    if (solved.unsure >> site) & 1 == 1 { continue }
    tilts = @views(site).map(seen => seen.tilt)
    first = tilts.find_where(tilt => tilt <= @limits.max_tilt)
    expect ((solved.found >> site) & 1 == 1) == (first is not none)
    if first is none { continue }
    expect first == Int(solved.first[site]) + @visit.half
    expect tilts.find_min_by(tilt => tilt) == Int(solved.best[site]) + @visit.half
    expect tilts.find_last_where(tilt => tilt <= @limits.max_tilt)
      == Int(solved.last[site]) + @visit.half
  }

  solved
}

test "a site's window is what trying every second gives" (seed: u64) {
  set_time_limit(120s)
  var rng = random.new(seed)
  _ = any_outing(edit rng).expect_exact()
}

test "few sites are too close to call" {
  set_time_limit(120s)
  var rng = random.new(1), found = 0, unsure = 0
  for _ in 0..100 {
    solved = any_outing(edit rng, edge_share: 0.0).expect_exact()
    found += solved.found.count_ones()
    unsure += solved.unsure.count_ones()
  }

  expect found > 200 and unsure < found / 20
}

test "a limit that one second meets exactly, or misses by a hair, is too close to call" (
  seed: u64,
) {
  var rng = random.new(seed), solved = Solved {}
  outing = any_outing(edit rng)
  tilts = outing.views(0).map(seen => seen.tilt).filter(tilt => tilt <= outing.limits.max_tilt)
  tilt = rng.choice(tilts) else return
  steepness = steepness_of(Limits(each(tilt, tilt.nextafter(0.0)), 0.0))
  flyover = Flyover(outing.track(), outing.visit.half, outing.cruise, steepness)
  flyover.solve(tiles_of(outing.region, outing.targets)[0], 1, edit solved)
  expect solved.unsure & 1 == 1
}

test "two seconds that tie for best are too close to call" (seed: u64) {
  var rng = random.new(seed)
  outing = any_outing(edit rng)
  best = outing.views(0).find_min_by(seen => seen.tilt) else panic("a visit has seconds")
  second = outing.visit.middle - outing.visit.half + best

  // This moves the site along the track, until its best second ties with the next.
  position = outing.targets[outing.region.origins[0]].position
  ahead = outing.orbit.position_at(second + 2).minus(outing.orbit.position_at(second))
  var low = 0.0, high = 1.0, site = outing.targets[outing.region.origins[0]]
  up = site.up
  for _ in 0..50 {
    part = (low + high) / 2.0
    step = part / position.length()
    (x, y, z) = (up.x + step * ahead.x, up.y + step * ahead.y, up.z + step * ahead.z)
    site = Target(z.atan2(x.hypot(y)).to_degrees(), y.atan2(x).to_degrees())
    is_early =
      view_at(outing.orbit, site, second).tilt < view_at(outing.orbit, site, second + 1).tilt
    if is_early { low = part } else { high = part }
  }

  // A tie only matters in a window, and a site that's far to the side may not come to one.
  if low == 0.0
      or high == 1.0
      or not outing.limits.allow(View { ..view_at(outing.orbit, site, second), sun: 90.0 }) {
    return
  }

  alone = region.regions_of([site], 1)[0]
  visit = scout.Visit { ..outing.visit, middle: second }
  expect Outing { ..outing, targets: [site], region: alone, visit }.expect_exact().unsure == 1
}

// The squared tangent of the tilt.
fn steepness_at(now: Measured) -> F64 {
  now.drop * (2.0 - now.drop) / (now.lift + now.drop).powi(2)
}

// The worst errors of one outing's estimates, each as a share of its doubt.
data Errors { drop: F64 = 0.0, lift: F64 = 0.0, excess: F64 = 0.0, turn: F64 = 0.0 }

fn Outing.errors(self) -> Errors {
  (track, steepness) = (@track(), steepness_of(@limits))
  (flyover, tile) =
    (Flyover(track, @visit.half, @cruise, steepness), tiles_of(@region, @targets)[0])
  drops = flyover.drops_of(tile)
  var worst = Errors {}
  for k, origin in @region.origins {
    for i in -8..=8 {
      x = i * @visit.half / 8
      (now, guess) = (@measured(origin, x), flyover.sample(drops, tile, k, F32(x)))
      worst.drop = max(worst.drop, share(guess.drop, now.drop, track.drop_doubt))
      worst.lift = max(worst.lift, share(guess.lift, now.lift, track.lift_doubt))
      if now.drop > @cruise.near_drop { continue }
      excess = now.drop * (2.0 - now.drop) - steepness * (now.lift + now.drop).powi(2)
      worst.excess = max(
        worst.excess,
        share(flyover.excess_at(drops, tile, k, F32(x)), excess, flyover.excess_doubt),
      )
    }

    // The turn is read between two seconds, and stands for the change in tilt from one to the next.
    var low = -@visit.half, high = @visit.half - 1
    while high - low > 1 {
      x = (low + high) / 2
      if flyover.sample(drops, tile, k, F32(x) + 0.5).turn < 0.0 { low = x } else { high = x }
    }

    for x in [low, high] {
      guess = flyover.sample(drops, tile, k, F32(x) + 0.5)
      if guess.drop > flyover.near_drop or guess.turn.abs() > guess.bend * guess.clearance {
        continue
      }

      change = steepness_at(@measured(origin, x + 1)) - steepness_at(@measured(origin, x))
      turn = change * F64(guess.lift + guess.drop).powi(3) / (2.0 * F64(guess.clearance))
      worst.turn = max(worst.turn, share(guess.turn / guess.clearance, turn, track.turn_doubt))
    }
  }

  worst
}

fn Outing.measured(self, origin: Size, x: Int) -> Measured {
  Measured.at(@orbit, @targets[origin], @visit.middle + x)
}

fn share(estimate: F32, truth: F64, doubt: F32) -> F64 {
  error = (F64(estimate) - truth).abs() / F64(doubt)
  if error.is_nan() { F64.infinity() } else { error }
}

// The worst that 30,000 outings gave were 0.53, 0.58, 0.31 and 0.27.
test "each estimate is within its doubt" (seed: u64) {
  var rng = random.new(seed)
  for _ in 0..5 {
    Errors { drop, lift, excess, turn } = any_outing(edit rng).errors()
    expect drop < 1.0 and lift < 1.0
    expect excess < 1.0 and turn < 1.0
  }
}
