import random { Rng }
import ./cruise { any_cruise }
import ./region { regions_of }
import ./scout { visits_to }
import ./target { Target }
import ./view { Limits }
import ../test/helpers/samples { site_under, sites_around, today }

// One satellite's visit to one region.
pub data Outing {
  cruise: Cruise,
  orbit: Orbit,
  limits: Limits,
  targets: List<Target>,
  region: Region,
  visit: Visit,
}

pub fn Outing.track(self) -> Track { tracks_of([@visit], @region, [@cruise], [@orbit]).of(0) }

// Some are thousands of years from today, where the sun and the Earth's turning are roughest.
pub fn any_outing(edit rng: Rng, edge_share: F64 = 0.5) -> Outing {
  loop {
    epoch = today.seconds() + if rng.chance(0.2) { rng.between(-1 << 38, 1 << 38) } else { 0 }
    (_, orbit, limits) = any_cruise(edit rng, epoch, edge_share)

    // Centuries from the epoch, rounding is as large as a cruise allows.
    start = epoch + if rng.chance(edge_share / 2.0) { rng.between(-1 << 33, 1 << 33) } else { 0 }
    cruise = Cruise.of(0, orbit, limits, start, start + 86_400) else continue
    site = site_under(edit rng, orbit.position_at(start + 1000))
    targets = sites_around(edit rng, site)
    region = regions_of(targets, 16)[0]
    visits = visits_to(region, [cruise], [orbit], Limits(0.0, -90.0), start, start + 2000)
    if visits.first() is some(visit) {
      return Outing { cruise, orbit, limits, targets, region, visit }
    }
  }
}

test "a track follows the satellite through its visit" (seed: u64) {
  var rng = random.new(seed)
  outing = any_outing(edit rng)
  (track, center) = (outing.track(), outing.region.center)
  for offset in -outing.visit.half..=outing.visit.half {
    (position, x) = (outing.orbit.position_at(outing.visit.middle + offset), F32(offset))
    below = position.direction().minus(center)
    expect F64(value_of(track.x, x)).is_near(below.x, 1e-5)
    expect F64(value_of(track.y, x)).is_near(below.y, 1e-5)
    expect F64(value_of(track.z, x)).is_near(below.z, 1e-5)
    expect F64(value_of(track.drop, x)).is_near(-below.dot(center), F64(track.drop_doubt))
    expect F64(value_of(track.rise_km, x))
      .is_near(position.length() - equator_km, F64(track.lift_doubt) * equator_km)
  }
}

test "a polynomial's value, slope and bend" {
  terms: Polynomial = [1.0, 2.0, 3.0, 4.0, 5.0, 0.0]
  expect (value_of(terms, 2.0), slope_of(terms, 2.0), bend_of(terms, 2.0)) == (129.0, 222.0, 294.0)
  expect slope_of([0.0, 0.0, 0.0, 0.0, 0.0, 1.0], 2.0) == 80.0
}
