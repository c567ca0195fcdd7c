// Finds the second that an order takes.

import ./diary { Diary }
import ./order { Order }
import ./schedule { Window }
import ./search { search }
import ./view { view_at }

// A free one has its satellite and its second.
pub type Opening = free(Size, Int) | no_chance | crowded_out

pub fn first_opening(order: Order, diaries: [Diary]) -> Opening {
  var windows = List<Window>()
  for satellite, diary in diaries {
    limits = order.limits.tilting_at_most(diary.camera.max_tilt)
    found = search([diary.camera.orbit], [order.site], limits, order.span)
    windows.append(found[0].windows.map(window => Window { ..window, satellite }))
  }

  for window in windows.sorted_by(window => window.start) {
    diary = diaries[window.satellite]
    var free = List<Int>()
    for (start, end) in diary.free_runs(order.site, window.start.seconds(), window.end.seconds()) {
      for second in start..end { free.push(second) }
    }

    best = free.min_by(second => view_at(diary.camera.orbit, order.site, second).tilt) else continue
    return :free(window.satellite, best)
  }

  if windows.is_empty() { :no_chance } else { :crowded_out }
}
