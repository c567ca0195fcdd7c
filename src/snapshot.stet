// Works out what `view_at` would give, to the last bit, for eight windows at a time.
//
// Most of that work is placing the satellite and the sun. It's kept in a snapshot, which all the
// sites that are best seen in the same second can share.

import ./lanes { Formation, Positions, Row, lane_count, row_of, suns_at }
import ./orbit { Orbit }
import ./target { Target }
import ./vector { Vector }
import ./view { View, view_from }

// The two vectors mean nothing until `develop` has filled them in.
pub data Snapshot {
  satellite: Size,
  second: Int,
  position: Vector = vector.zero,
  sun: Vector = vector.zero,
}

pub simd fn develop(edit snapshots: [Snapshot], orbits: [Orbit]) {
  for first in 0..snapshots.size by lane_count {
    edit batch = snapshots[first..min(first + lane_count, snapshots.size)]
    last = batch.size - 1
    seconds = row_of(k => F64(batch[min(k, last)].second))
    positions = Formation.of(orbits, k => batch[min(k, last)].satellite).exact_positions(seconds)
    suns = suns_at(seconds)
    for k, edit snapshot in batch {
      (snapshot.position, snapshot.sun) = (positions.of(k), suns.of(k))
    }
  }
}

pub data Views {
  tilt: Row = [0.0; lane_count],
  elevation: Row = [0.0; lane_count],
  sun: Row = [0.0; lane_count],
  distance_km: Row = [0.0; lane_count],
}

pub inline fn Views.of(self, k: Int) -> View {
  View { tilt: @tilt[k], elevation: @elevation[k], sun: @sun[k], distance_km: @distance_km[k] }
}

// `snapshot_in` gives the position in `snapshots` of each lane's snapshot.
pub inline fn views_of(
  target: Target,
  snapshots: [Snapshot],
  snapshot_in: fn(Int) -> Int,
) -> Views {
  var positions = Positions {}, suns = Positions {}, views = Views {}
  for k in 0..lane_count {
    snapshot = snapshots[snapshot_in(k)]
    positions.set(k, snapshot.position)
    suns.set(k, snapshot.sun)
  }

  for k in 0..lane_count {
    view = view_from(positions.of(k), suns.of(k), target)
    (views.tilt[k], views.elevation[k]) = (view.tilt, view.elevation)
    (views.sun[k], views.distance_km[k]) = (view.sun, view.distance_km)
  }

  views
}
