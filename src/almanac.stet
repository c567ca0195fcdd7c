// The sun's direction at each second. It's the same for every satellite and every region, so a busy
// search works it all out beforehand.

import ./earth
import ./lanes { lane_count, row_of, suns_at }
import ./vector { Vector }

pub type Almanac { start: Int = 0, suns: List<Vector> = [] }
  claim are_suns(@suns, @start)

// Whether these are what `sun_at` gives for each second from `first` on, to the last bit.
pub spec fn are_suns(suns: [Vector], first: Int) -> Bool {
  every i, sun in suns { is_sun(sun, first + i) }
}

pub spec fn is_sun(sun: Vector, second: Int) -> Bool {
  opaque

  Int.min_value() <= second <= Int.max_value() and identical(sun, earth.sun_at(second))
}

// This one works out each second when it's asked.
pub fn Almanac.blank() -> Almanac { Almanac {} }

// This one has the seconds from `start` up to `end`.
pub fn Almanac.new(start: Int, end: Int) -> Almanac {
  require start <= end

  var suns = List.filled(end - start, vector.zero)
  suns.parallel_chunks(4096, (offset, edit chunk) => work_out(start + offset, edit chunk))

  Almanac { start, suns }
}

// Fills in the direction at each second from `first` on.
pub fn Almanac.look_up(self, first: Int, edit suns: [Vector]) {
  claim are_suns(suns, first)

  if @suns.slice(first - @start, first - @start + suns.size) is some(known) {
    suns.copy_from(known)
  } else {
    work_out(first, edit suns)
  }
}

simd fn work_out(first: Int, edit suns: [Vector]) {
  claim are_suns(suns, first)

  for at in 0..suns.size by lane_count {
    invariant every i in 0..min(at, suns.size) { is_sun(suns[i], first + i) }

    row = suns_at(row_of(k => F64(first + at + k)))
    for k, edit sun in suns[at..min(at + lane_count, suns.size)] { sun = row.of(k) }
  }
}
