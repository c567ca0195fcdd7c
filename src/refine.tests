import random
import ./orbit { Elements }
import ./path { path_of }
import ../test/helpers/samples { any_elements, site_under, target_of, today }

// One satellite and one site, through one cell.
data Scene { orbit: Orbit, target: Target, first: Int }

// Some scenes are centuries from today or from the orbit's epoch, where rounding is worst.
fn any_scene(seed: u64) -> Scene {
  var rng = random.new(seed)
  distant = today + 8766h * rng.between(-15_000, 15_000)
  kind = rng.below(4)
  orbit = Orbit(any_elements(edit rng, if kind == 0 { distant } else { today }))
  first = (if kind < 2 { distant } else { today }).seconds() + rng.below(600)
  Scene { orbit, target: target_of(site_under(edit rng, orbit.position_at(first))), first }
}

fn Scene.judged(self, limits: Limits) -> (Judge, Grades) {
  judge = Judge(@orbit, limits, @first, @first + cell_seconds)
  var grades = Grades {}
  judge.grade(path_of(@orbit, @first), @target, earth.sun_at(@first + middle_second), edit grades)
  (judge, grades)
}

fn Scene.views(self) -> List<view.View> {
  List.filled_by(cell_seconds, k => view_at(@orbit, @target, @first + k))
}

fn Scene.expect_close_aims(self) {
  (judge, grades) = @judged(Limits(30.0, 0.0))
  for k, seen in @views() {
    expect grades.directness[k].is_near(seen.tilt.to_radians().cos().powi(2), judge.doubt / 10.0)
  }
}

test "a directness is off by less than a tenth of the doubt" (seed: u64) {
  any_scene(seed).expect_close_aims()
}

// The mean anomaly is nearly a whole turn, and the perigee magnifies its last bit 600 times. In
// 1999 the node's angle is small, so its share of the doubt doesn't hide that.
test "a directness is off by less than a tenth of the doubt just before a thin ellipse's perigee" {
  orbit = Orbit(Elements {
    epoch: Moment.from_seconds(922_500_000),
    semi_major_axis_km: 756_000.0,
    eccentricity: 0.9828,
    inclination: 0.0,
    mean_anomaly: 359.99,
  })

  first = orbit.epoch + cell_seconds * each(0..8)
  below = orbit.position_at(first)
  Scene {
    orbit,
    target: Target(0.0, below.y.atan2(below.x).to_degrees() + 20.0),
    first,
  }.expect_close_aims()
}

test "a height above the horizon is off by less than a tenth of the doubt" (seed: u64) {
  scene = any_scene(seed)
  (judge, _) = scene.judged(Limits(30.0, 0.0))
  estimates = path_of(scene.orbit, scene.first)
  for k, seen in scene.views() {
    height = estimates.at(k).minus(scene.target.position).dot(scene.target.up)
    error = height - seen.distance_km * seen.elevation.to_radians().sin()
    expect error.abs() * judge.height_scale < judge.doubt / 10.0
  }
}

test "the sun's height is off by less than half of the doubt" (seed: u64) {
  scene = any_scene(seed)
  for k, seen in scene.views() {
    if seen.elevation <= 0.0 { continue }

    // This second is right on the sun's limit, so its slack is all error.
    (judge, grades) = scene.judged(Limits(90.0, seen.sun))
    expect grades.slack[k].abs() < judge.doubt / 2.0
  }
}

test "limits that one second meets exactly, or misses by a hair, are judged exactly" (
  seed: u64,
  edge: u8,
) {
  scene = any_scene(seed)
  views = scene.views()
  seen = views[edge % cell_seconds]
  limits = each(
    Limits(seen.tilt, -90.0),
    Limits(seen.tilt.nextafter(0.0), -90.0),
    Limits(90.0, seen.sun),
    Limits(90.0, seen.sun.nextafter(90.0)),
  )

  (judge, grades) = scene.judged(limits)
  expected = masks.bitmask_x32(k => limits.allow(views[k]))
  expect judge.chances(grades, scene.target, scene.first) == u64(expected)
}

test "the best second of any part of a cell has the least tilt" (seed: u64, a: u8, b: u8) {
  scene = any_scene(seed)
  from = Int(min(a % 32, b % 32))
  to = Int(max(a % 32, b % 32)) + 1
  (judge, grades) = scene.judged(Limits(90.0, -90.0))
  best = judge.best_of(grades, scene.target, scene.first, from, to)
  expect scene.views()[from..to].find_min_by(seen => seen.tilt) == best.second - scene.first - from
}

test "the first second wins when the tilt never changes" {
  orbit = Orbit(Elements { epoch: today, semi_major_axis_km: 8000.0, inclination: 0.0 })
  scene = Scene { orbit, target: Target(90.0, 0.0), first: today.seconds() }
  (judge, grades) = scene.judged(Limits(90.0, -90.0))
  best = judge.best_of(grades, scene.target, scene.first, 0, cell_seconds)

  tilts = scene.views().map(seen => seen.tilt)
  least = tilts.min_by(tilt => tilt) else panic("a cell has seconds")
  expect tilts.count(tilt => tilt == least) > 1
  expect tilts.find(least) == best.second - scene.first
}
