// Finishes many views together, with the same bits as `view_at` would give each.

import ./lanes { Lane, Positions, Row, lane_count, row_of }
import ./vector { Angle }
import ./view { Sight, View, sight_of, view_of }

// A Sight for each lane, until `take_arc_tangents` has replaced each sine with its angle.
pub data Sights {
  sins: [Row; 3] = [[0.0; lane_count]; 3],
  coss: [Row; 3] = [[0.0; lane_count]; 3],
  distance_km: Row = [0.0; lane_count],
}

// What a lane holds before `take_arc_tangents`.
pub spec fn Sights.sight(self, k: Lane) -> Sight {
  Sight {
    tilt: Angle { sin: @sins[0][k], cos: @coss[0][k] },
    from_up: Angle { sin: @sins[1][k], cos: @coss[1][k] },
    sun_from_up: Angle { sin: @sins[2][k], cos: @coss[2][k] },
    distance_km: @distance_km[k],
  }
}

pub inline fn Sights.of(
  satellites: Positions,
  suns: Positions,
  sites: Positions,
  ups: Positions,
) -> Sights {
  claim every k in 0..lane_count {
    identical(result.sight(k), sight_of(satellites.of(k), suns.of(k), sites.of(k), ups.of(k)))
  }

  var sins = [[0.0; lane_count]; 3], coss = [[0.0; lane_count]; 3], distance_km = [0.0; lane_count]
  for k in 0..lane_count {
    sight = sight_of(satellites.of(k), suns.of(k), sites.of(k), ups.of(k))
    (sins[0][k], coss[0][k]) = (sight.tilt.sin, sight.tilt.cos)
    (sins[1][k], coss[1][k]) = (sight.from_up.sin, sight.from_up.cos)
    (sins[2][k], coss[2][k]) = (sight.sun_from_up.sin, sight.sun_from_up.cos)
    distance_km[k] = sight.distance_km
  }

  Sights { sins, coss, distance_km }
}

// These are slow, so they have a loop of their own, in which the processor can overlap them.
pub simd fn take_arc_tangents(edit batch: [Sights]) {
  claim every i, sights in batch {
    every k in 0..lane_count { identical(sights.view(k), (old batch)[i].sight(k).view()) }
  }

  for edit sights in batch { sights.take_arc_tangents() }
}

inline fn Sights.take_arc_tangents(edit self) {
  claim every k in 0..lane_count { identical(@view(k), (old self).sight(k).view()) }

  for i in 0..3 {
    (sins, coss) = (row_of(k => @sins[i][k]), row_of(k => @coss[i][k]))
    @sins[i] = row_of(k => Angle { sin: sins[k], cos: coss[k] }.degrees())
  }
}

pub inline fn Sights.view(self, k: Int) -> View {
  view_of(@sins[0][k], @sins[1][k], @sins[2][k], @distance_km[k])
}
