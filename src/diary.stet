// The shots that are booked on one camera, around those that it has taken. Each day has a page, so
// that a booking costs no more when there are many others.

import ./aim { Aim }
import ./camera { Camera }
import ./history { History, Taken, are_rising }
import ./span { day_of, day_seconds }
import ./target { Target }
import ./timeline { Aimed, count_before, leaves_time_for }

// `order` is a position in the list of orders.
pub data Entry { order: Size, aim: Aim }

pub Entry is Aimed {
  fn to_aim(self) -> Aim { @aim }
}

pub type Diary {
  pub readonly camera: Camera,
  pub readonly history: History,
  pages: Map<Int, List<Entry>> = Map(),
  full_days: List<Int>,  // This is an index, for skipping a run of them at once.
}
  claim every day, page in @pages { is_page(page, day) }
  claim every day, page in @pages { page.size + @history.size_on(day) <= @camera.shots_per_day }

  // It lists just the days whose booked and taken shots fill the store, each once and earliest
  // first. If the camera stores nothing, every day is full, so the list isn't used.
  claim are_rising(@full_days)
  claim every day: Int {
    if @camera.shots_per_day > 0 {
      @full_days.has(day) == (@size_on(day) >= @camera.shots_per_day)
    }
  }

  // The camera has time between any two entries, and between each of them and each taken shot.
  claim every a: Entry {
    every b: Entry {
      if @has(a) and @has(b) and a.aim.second < b.aim.second { @camera.has_time(a.aim, b.aim) }
    }
  }

  claim every entry: Entry {
    if @has(entry) { @history.is_clear_of(entry.aim, @camera) }
  }

// How many shots it has on this day, booked or taken.
spec fn Diary.size_on(self, day: Int) -> Int {
  (if @pages.get(day) is some(page) { page.size } else { 0 }) + @history.size_on(day)
}

// Whether the entries are all on this day, and in time order.
spec fn is_page(entries: [Entry], day: Int) -> Bool {
  (every entry in entries { entry.aim.day() == day }) and are_in_order(entries)
}

pub spec fn are_in_order(entries: [Entry]) -> Bool {
  every j in 0..entries.size {
    every i in 0..j { entries[i].aim.second < entries[j].aim.second }
  }
}

pub spec fn Diary.has(self, entry: Entry) -> Bool {
  @pages.get(entry.aim.day()) is some(page) and any it in page { identical(it, entry) }
}

// Whether these are just its entries, in time order, and so fit in the store.
pub spec fn Diary.is_listed_by(self, entries: [Entry]) -> Bool {
  are_in_order(entries)
    and (every entry in entries { @has(entry) })
    and (every entry: Entry {
      if @has(entry) {
        any it in entries { identical(it, entry) }
      }
    })
    and every day: Int {
      booked = entries.count(entry => entry.aim.day() == day)
      booked == 0 or booked + @history.size_on(day) <= @camera.shots_per_day
    }
}

// Takes the shots that this camera has taken.
pub fn Diary.new(camera: Camera, taken: [Taken] = []) -> Diary {
  claim identical(result.camera, camera) and result.history.has_all(taken, camera)
  claim every entry: Entry { not result.has(entry) }

  history = History(camera, taken)
  Diary { camera, history, full_days: history.days_with(camera.shots_per_day) }
}

// The day's entries, in time order.
fn Diary.on(self, day: Int) -> [Entry] { @pages.get(day) else [] }

// All the entries, in time order.
pub fn Diary.entries(self) -> List<Entry> {
  claim @is_listed_by(result)

  var entries = List<Entry>()
  days = @pages.keys().sorted()
  for at, day in days {
    invariant are_in_order(entries)
    invariant every entry in entries { @has(entry) and days[..at].has(entry.aim.day()) }

    invariant every entry: Entry {
      if @has(entry) and days[..at].has(entry.aim.day()) {
        any it in entries { identical(it, entry) }
      }
    }

    invariant every other: Int {
      entries.count(entry => entry.aim.day() == other)
        == if days[..at].has(other) { @on(other).size } else { 0 }
    }

    entries.extend(@on(day))
  }

  entries
}

fn Diary.count_on(self, day: Int) -> Int {
  claim result == @size_on(day)

  @on(day).size + @history.count_on(day)
}

fn Diary.is_full_on(self, day: Int) -> Bool { @count_on(day) >= @camera.shots_per_day }

// This defines a free second.
pub fn Diary.has_room_for(self, shot: Aim) -> Bool {
  claim if result { @size_on(shot.day()) < @camera.shots_per_day }
  claim if result { @history.is_clear_of(shot, @camera) }
  claim if result {
    every entry: Entry {
      if @has(entry) { @camera.has_time_for_both(entry.aim, shot) }
    }
  }

  day = day_of(shot.second)
  not @is_full_on(day)
    and [day - 1, day, day + 1].all(near => leaves_time_for(@on(near), shot, @camera))
    and leaves_time_for(@history.aims, shot, @camera)
}

// Panics if there's no room, since only a bug in the planner could cause that.
pub fn Diary.book(edit self, shot: Entry) {
  claim every entry: Entry {
    @has(entry) == ((old self).has(entry) or identical(entry, shot))
  }

  if not @has_room_for(shot.aim) { panic("the planner proposed a second that isn't free") }
  day = day_of(shot.aim.second)
  if @count_on(day) + 1 == @camera.shots_per_day {
    @full_days.insert(@full_days.partition_point(it => it < day), day)
  }

  edit page = @pages.get_or_insert(day, [])
  page.insert(count_before(page, shot.aim.second), shot)
}

// The first day from this one on whose store isn't full.
pub fn Diary.first_day_with_room(self, day: Int) -> Int? {
  if @camera.shots_per_day == 0 { return none }
  full = @full_days[@full_days.partition_point(it => it < day)..]
  day + full.size.partition_point(i => full[i] == day + i)
}

// Skips the seconds that aren't free for any site, because the store is full or one of that day's
// entries is within the settling time. Returns the first that's left, from `start` up to `end`.
pub fn Diary.first_idle(self, start: Int, end: Int) -> Int? {
  settling = @camera.settling_seconds
  var second = start
  while second < end {
    day = try @first_day_with_room(day_of(second))
    second = max(second, day * day_seconds)
    if second >= end { break }
    page = @on(day)
    for entry in page[count_before(page, second - settling)..] {
      if second >= end or second + settling <= entry.aim.second { break }
      second = entry.aim.second + settling
    }

    if second < min(end, (day + 1) * day_seconds) { return second }
  }

  none
}

// Returns the start and the end of each run of free seconds, from `start` up to `end`.
pub fn Diary.free_runs(self, site: Target, start: Int, end: Int) -> List<(Int, Int)> {
  // The time to spare changes by less than this each second, so it takes a while to change sign.
  pace = 1.0 + @camera.fastest_swing() / @camera.turn_rate
  var runs = List<(Int, Int)>(), next = start
  while @first_idle(next, end) is some(second) {
    shot = Aim(@camera.orbit, site, second)
    spare = min(@history.spare_beside_all(shot, @camera), @spare_beside_neighbors(shot))
    left = min(end, (day_of(second) + 1) * day_seconds) - second
    next = second + (spare.abs() / pace).ceil().to_int_clamped(1, left)
    if spare < 0.0 { continue }
    if edit runs.last() is some(run) and run.1 == second {
      run.1 = next
    } else {
      runs.push((second, next))
    }
  }

  runs
}

// How many more seconds than it needs a shot would have, beside the tighter of its booked
// neighbors. The other entries don't matter, since each has time to turn to the next, and a turn by
// way of one is never shorter than a direct turn.
fn Diary.spare_beside_neighbors(self, shot: Aim) -> F64 {
  day = day_of(shot.second)
  page = @on(day)
  at = count_before(page, shot.second)
  var spare = F64.infinity()
  for neighbor in [
    page.get(at - 1) else @on(day - 1).last(),
    page.get(at) else @on(day + 1).first(),
  ] {
    if neighbor is some(entry) { spare = min(spare, @camera.time_to_spare(entry.aim, shot)) }
  }

  spare
}
