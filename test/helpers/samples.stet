// Random orbits and sites, which favor the awkward ones.

import overpass { Elements, Target }
import random { Rng }
import ./plain { Site }
import ../../src/vector { Vector }

// This is 08:00 on 15 January 2027.
pub const today = Moment.from_seconds(1_800_000_000)

pub fn between(edit rng: Rng, low: F64, high: F64) -> F64 { low + (high - low) * rng.float() }

// Returns one end of the range a fifth of the time.
pub fn between_or_end(edit rng: Rng, low: F64, high: F64) -> F64 {
  match rng.below(10) {
    0 => low
    1 => high
    else => between(edit rng, low, high)
  }
}

// A satellite on any kind of orbit that's allowed. Half are at perigee, where they move fastest,
// within ten minutes after `near`.
pub fn any_elements(edit rng: Rng, near: Moment) -> Elements {
  low = between_or_end(edit rng, 6478.2, 7400.0)
  (perigee, apogee) = match rng.below(8) {
    0 => (42_166.26, 42_166.26)
    1 => (low, between_or_end(edit rng, 20_000.0, 1_499_999.0))
    2 => (between(edit rng, 7000.0, 30_000.0), between(edit rng, 30_000.0, 400_000.0))
    else => (low, low + between_or_end(edit rng, 0.0, 600.0))
  }

  is_at_perigee = rng.chance(0.5)
  offset_ms = if is_at_perigee { rng.below(600_000) } else { rng.between(-3 << 30, 3 << 30) }
  Elements {
    epoch: near + Duration.from_ms(offset_ms),
    semi_major_axis_km: (perigee + apogee) / 2.0,
    eccentricity: (apogee - perigee) / (apogee + perigee),
    inclination: between_or_end(edit rng, 0.0, 180.0),
    ascending_node: between(edit rng, -360.0, 720.0),
    argument_of_perigee: between(edit rng, -360.0, 720.0),
    mean_anomaly: if is_at_perigee { 0.0 } else { between(edit rng, -360.0, 720.0) },
  }
}

// A satellite on a low, nearly round orbit, as most cameras fly.
pub fn low_elements(edit rng: Rng, near: Moment) -> Elements {
  perigee = between_or_end(edit rng, 6478.2, 7800.0)
  eccentricity = 0.05 * between_or_end(edit rng, 0.0, 1.0).powi(3)
  Elements {
    ..any_elements(edit rng, near),
    semi_major_axis_km: perigee / (1.0 - eccentricity),
    eccentricity,
    mean_anomaly: between(edit rng, -360.0, 720.0),
  }
}

pub fn any_site(edit rng: Rng) -> Site {
  Site {
    latitude: between_or_end(edit rng, -90.0, 90.0),
    longitude: between_or_end(edit rng, -180.0, 180.0),
    height_km: between_or_end(edit rng, -1.0, 10.0),
  }
}

pub fn target_of(site: Site) -> Target { Target(site.latitude, site.longitude, site.height_km) }

// Up to 16 sites, which are at most 4 degrees north or east of this one.
pub fn sites_around(edit rng: Rng, site: Site) -> List<Target> {
  spread = between_or_end(edit rng, 0.0, 4.0)
  var targets = List<Target>()
  for _ in 0..rng.between(1, 16) {
    north = (site.latitude + between(edit rng, -spread, spread)).clamp(-90.0, 90.0)
    east = site.longitude + between(edit rng, -spread, spread)
    targets.push(Target(north, east, between_or_end(edit rng, -1.0, 10.0)))
  }

  targets
}

// A site from right under a satellite to well beyond a low one's horizon.
pub fn site_under(edit rng: Rng, position: Vector) -> Site {
  spread = 40.0 * between_or_end(edit rng, 0.0, 1.0).powi(3)
  latitude = position.direction().z.asin().to_degrees() + between(edit rng, -spread, spread)
  Site {
    latitude: latitude.clamp(-90.0, 90.0),
    longitude: position.y.atan2(position.x).to_degrees() + between(edit rng, -spread, spread),
    height_km: between_or_end(edit rng, -1.0, 10.0),
  }
}
