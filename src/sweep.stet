// Flies up to eight satellites through a span, a cell at a time, and collects their passes.

import masks
import ./atlas { Atlas }
import ./lanes { Formation, Positions, Row, lane_count, row_of, suns_at }
import ./orbit { Orbit }
import ./path { Path, cell_seconds, margin_cells, middle_second, node_count }
import ./reach { Reach }
import ./refine { Grades, Judge, Candidate }
import ./target { Target }
import ./vector { Vector }
import ./view { Limits }

// One satellite's run of chances, over the site at `place` in the atlas. It stops just before
// `end`.
pub data Sighting { place: Size, start: Int, end: Int, best: Candidate }

// What's kept for each satellite.
type Watch {
  judge: Judge,
  sightings: List<Sighting> = [],
  // The positions of sightings that lasted to the end of a cell, and so may go on in the next.
  // They're in order of their ends and then of their places, which is how the sweep comes to them.
  open: Deque<Size> = Deque(),
}

// The positions in the middles of the last few cells are kept in a ring of this size.
const ring_size = 16

// Returns each satellite's sightings in the seconds from `start` up to `end`. Those of one site are
// in time order.
pub simd fn sweep(
  orbits: [Orbit],
  sites: Atlas,
  limits: Limits,
  start: Int,
  end: Int,
) -> List<List<Sighting>> {
  require 1 <= orbits.size <= lane_count, start <= end

  formation = Formation(orbits)
  reaches = orbits.map(orbit => Reach(orbit, limits, sites.lowest_km))
  var watches = orbits.map(orbit => Watch { judge: Judge(orbit, limits, start, end) })

  var ring = [Positions {}; ring_size], near = List<Size>(), path = Path {}, grades = Grades {}
  var nodes = [vector.zero; node_count], suns = Path {}

  // The ring is filled ahead of the cell that's being searched, so the first passes only fill it.
  for cell in -2 * margin_cells..(end - start).ceil_div(cell_seconds) {
    first = start + cell * cell_seconds
    ahead = first + middle_second + margin_cells * cell_seconds
    ring[slot_of(cell + margin_cells)] = formation.positions_at(ahead)
    if cell < 0 { continue }

    if cell % cell_seconds == 0 { suns.fit_sun(first + middle_second) }
    sun = suns.at(cell % cell_seconds)
    in_span = seconds_before(end, first)
    for lane in 0..orbits.size {
      edit watch = watches[lane]
      reach = reaches[lane]
      below = ring[slot_of(cell)].of(lane).direction()
      if reach.is_all_dark(below, sun) { continue }
      sites.list_near(below, reach.radius, edit near)
      if near.is_empty() { continue }

      for node in 0..node_count {
        nodes[node] = ring[slot_of(cell - margin_cells + node)].of(lane)
      }

      path.fit(nodes)
      for place in near {
        target = sites.targets[place]
        if reach.is_dark_at(target, sun) { continue }
        watch.judge.grade(path, target, sun, edit grades)
        chances = watch.judge.chances(grades, target, first) & in_span
        watch.record_runs(chances, grades, place, target, first)
      }
    }
  }

  var found = List<List<Sighting>>()
  for watch in take watches { found.push(take watch.sightings) }
  found
}

// Does the same for one satellite and one site, with a cell in each lane. The satellite can't
// photograph a site that's more than `reach` radians from the point below it.
pub simd fn sweep_one(
  orbit: Orbit,
  target: Target,
  reach: F64,
  limits: Limits,
  start: Int,
  end: Int,
) -> List<Sighting> {
  require start <= end

  cells = (end - start).ceil_div(cell_seconds)
  formation = Formation([orbit])
  var middles = List<Vector>()
  middles.reserve(cells + 2 * margin_cells + lane_count)
  for cell in -margin_cells..cells + margin_cells by lane_count {
    positions = formation.positions_after(middle_seconds(start, cell), [0.0; lane_count])
    for lane in 0..lane_count { middles.push(positions.of(lane)) }
  }

  var watch = Watch { judge: Judge(orbit, limits, start, end) }
  var nodes = [vector.zero; node_count], path = Path {}, grades = Grades {}
  var suns = Positions {}, suns_from = -lane_count
  site = target.position.direction()
  least_dot = (reach + orbit.fastest_turn() * F64(middle_second)).cos()
  for cell in 0..cells {
    if middles[cell + margin_cells].direction().dot(site) < least_dot { continue }
    if cell >= suns_from + lane_count {
      suns_from = cell
      suns = suns_at(middle_seconds(start, cell))
    }

    nodes.copy_from(middles[cell..cell + node_count])
    path.fit(nodes)
    first = start + cell * cell_seconds
    watch.judge.grade(path, target, suns.of(cell - suns_from), edit grades)
    chances = watch.judge.chances(grades, target, first) & seconds_before(end, first)
    watch.record_runs(chances, grades, 0, target, first)
  }

  take watch.sightings
}

// The middles of eight cells in a row.
pub inline fn middle_seconds(start: Int, cell: Int) -> Row {
  row_of(lane => F64(start + (cell + lane) * cell_seconds + middle_second))
}

// Returns a bit for each second before `end`, in the cell that starts at `first`.
inline fn seconds_before(end: Int, first: Int) -> u64 {
  (u64(1) << min(end - first, cell_seconds)) - 1
}

inline fn slot_of(cell: Int) -> Int { cell.floor_mod(ring_size) }

// Takes a bit for each second that's a chance, in the cell that starts at `first`.
inline fn Watch.record_runs(
  edit self,
  chances: u64,
  grades: Grades,
  place: Size,
  target: Target,
  first: Int,
) {
  var starts = chances & ~(chances << 1), ends = ~chances & (chances << 1)
  while starts != 0 {
    (from, to) = (masks.first_set_bit(starts), masks.first_set_bit(ends))
    (starts, ends) = (masks.clear_first_set_bit(starts), masks.clear_first_set_bit(ends))
    best = @judge.best_of(grades, target, first, from, to)
    @record(Sighting { place, start: first + from, end: first + to, best }, target, first)
  }
}

// A run that starts where one of the site's sightings ended is the rest of that sighting.
inline fn Watch.record(edit self, run: Sighting, target: Target, first: Int) {
  var at = @sightings.size
  if run.start == first and @reopen(run.place, first) is some(earlier) {
    at = earlier
    edit seen = @sightings[at]
    seen.end = run.end
    seen.best = @judge.better(seen.best, run.best, target)
  } else {
    @sightings.push(run)
  }

  if run.end == first + cell_seconds { @open.push_back(at) }
}

// Returns the position of the place's sighting that stops just before `end`. Those that were open
// ahead of it have been passed over, so they're finished.
inline fn Watch.reopen(edit self, place: Size, end: Int) -> Size? {
  while @open.first() is some(at) {
    key = (@sightings[at].end, @sightings[at].place)
    if key > (end, place) { return none }
    _ = @open.pop_front()
    if key == (end, place) { return at }
  }

  none
}
