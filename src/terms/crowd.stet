// What each of the crowd's steps hands to the next.

part of crowd

spec fn are_parties(parties: [Party], sites: [Target]) -> Bool {
  sites.size <= parties.size * lane_count
    and every i, site in sites { parties[i / lane_count].has(i % lane_count, site) }
}

spec fn Party.has(self, k: Lane, site: Target) -> Bool {
  identical(@places.of(k), site.position) and identical(@ups.of(k), site.up)
}

spec fn Flight.is_true(self, orbits: [Orbit]) -> Bool {
  @satellite < orbits.size
    and are_positions(@positions, orbits[@satellite], @middle + @earliest)
    and are_suns(@suns, @middle + @earliest)
}

// Whether these are the satellite's positions at each second from `first` on.
spec fn are_positions(positions: [Vector], orbit: Orbit, first: Int) -> Bool {
  every i, position in positions { is_placed(position, orbit, first + i) }
}

spec fn is_placed(position: Vector, orbit: Orbit, second: Int) -> Bool {
  opaque

  Int.min_value() <= second <= Int.max_value() and is_position(position, orbit, second)
}

// Whether this is the view for a haul's lane, if that has a site.
spec fn Flight.has_view(
  self,
  haul: Haul,
  k: Lane,
  view: View,
  orbits: [Orbit],
  sites: [Target],
) -> Bool {
  (site, best) = (haul.party * lane_count + k, @middle + haul.best[k])
  @satellite < orbits.size
    and -max_second <= best <= max_second
    and if site < sites.size { is_view(view, orbits[@satellite], sites[site], best) }
}

// The flight and the party give a lane its true sight.
proof fn is_sighted(
  flight: Flight,
  haul: Haul,
  k: Lane,
  party: Party,
  orbits: [Orbit],
  sites: [Target],
) {
  spec at = haul.best[k] - flight.earliest
  spec site = haul.party * lane_count + k

  require flight.is_true(orbits), 0 <= at < flight.positions.size, at < flight.suns.size
  require -max_second <= flight.middle + haul.best[k] <= max_second
  require if site < sites.size { party.has(k, sites[site]) }

  spec sight = sight_of(flight.positions[at], flight.suns[at], party.places.of(k), party.ups.of(k))

  claim flight.has_view(haul, k, sight.view(), orbits, sites)
}

spec fn Flight.has(self, hauls: [Haul], site: Int, run: Run) -> Bool {
  hauls_have(hauls, site, run, @satellite, @middle)
}
