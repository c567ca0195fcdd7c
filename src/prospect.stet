// Works out one camera's windows for one order, by the sweep that a search uses for close calls. A
// window comes in pieces, with one for each leg of the timetable that it's in.

import ./camera { Camera }
import ./diary { Diary }
import ./orbit { Orbit }
import ./order { Order }
import ./reach { reach_of }
import ./sweep { Sighting, sweep_one }
import ./target { Target }
import ./timetable { leg_seconds }
import ./view { Limits, view_at }

pub type Prospect {
  orbit: Orbit,
  site: Target,
  limits: Limits,
  pub readonly reach: F64,  // In radians at the Earth's center.
  // The order's span.
  start: Int,
  end: Int,
}

pub fn Prospect.new(order: Order, camera: Camera) -> Prospect {
  limits = order.limits.tilting_at_most(camera.max_tilt)
  Prospect {
    orbit: camera.orbit,
    site: order.site,
    limits,
    reach: reach_of(camera.orbit, limits.max_tilt, order.site.position.length()),
    start: order.span.start.seconds(),
    end: order.span.end.seconds(),
  }
}

pub fn Prospect.is_chance(self, second: Int) -> Bool {
  @start <= second < @end and @limits.allow(view_at(@orbit, @site, second))
}

// Returns the runs of chances from `start` up to `end`, in time order.
pub fn Prospect.pieces(self, start: Int, end: Int) -> List<Sighting> {
  sweep_one(@orbit, @site, @reach, @limits, start, end)
}

// Returns none if this is its window's last piece.
fn Prospect.piece_after(self, piece: Sighting) -> Sighting? {
  if piece.end % leg_seconds != 0 or not @is_chance(piece.end) { return none }
  @pieces(piece.end, min(piece.end + leg_seconds, @end))[0]
}

// Takes a window's first piece.
pub fn Prospect.has_free_second(self, first: Sighting, diary: Diary) -> Bool {
  var piece = first
  while diary.free_runs(@site, piece.start, piece.end).is_empty() {
    piece = @piece_after(piece) else return false
  }

  true
}

// Takes the first piece of a window that has a free second.
pub fn Prospect.best_free_second(self, first: Sighting, diary: Diary) -> Int {
  var pieces: List<Sighting> = [first]
  while @piece_after(pieces[pieces.size - 1]) is some(next) { pieces.push(next) }
  pieces.sort_by(piece => @score(piece))

  var best: Score? = none
  for piece in pieces {
    if best is some(score) and score < @score(piece) { break }
    for (start, end) in diary.free_runs(@site, piece.start, piece.end) {
      rival = @score(@pieces(start, end)[0])
      if best is some(score) and score < rival { continue }
      best = rival
    }
  }

  (_, second) = best else panic("the window has no free second")
  second
}

// A tilt and its second. The lower of two is the better, so the earlier second wins a tie.
type Score = (F64, Int)

fn Prospect.score(self, run: Sighting) -> Score {
  (view_at(@orbit, @site, run.best.second).tilt, run.best.second)
}
