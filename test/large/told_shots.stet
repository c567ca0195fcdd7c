// Plans a map of Iberia, whose passes are full, and counts the told shots that a small change
// moves.

import overpass { Camera, Order, plan }
import ../helpers/readme { camera, order_for }
import ../helpers/workloads { carrying_shots }
import ./checks { confirm, last_shot }

fn train(drift: F64) -> List<Camera> {
  List.filled_by(200, i => camera(mean_anomaly: 1.8 * F64(i) + drift))
}

fn main() {
  tiles = List.filled_by(
    20_000,
    i => order_for(37.0 + 0.05 * F64(i / 200), -9.0 + 0.05 * F64(i % 200), days: 14),
  )
  told = carrying_shots(tiles, plan(train(0.0), tiles))
  confirm(told.all(order => order.told is not none), "a tile has no shot")

  urgent = plan(train(0.0), told + [Order { ..order_for(38.722, -9.139, days: 14), priority: 2 }])
  confirm(urgent.changed == [1008, 1010, 1014], "an urgent order changed {urgent.changed.size}")
  confirm(urgent.outcomes.all(outcome => outcome is :shot(_)), "an urgent order cost one its shot")
  confirm(
    urgent.outcomes[20_000].slot()?.satellite == 105
      and last_shot(urgent.outcomes[20_000..]) == "01-07T11:07:25",
    "the urgent order has the wrong shot",
  )

  for (drift, changes) in [(0.04, 725), (0.001, 17)] {
    found = plan(train(drift), told)
    confirm(found.changed.size == changes, "a drift of {drift} changed {found.changed.size}")
    confirm(found.outcomes.all(outcome => outcome is :shot(_)), "a drift cost an order its shot")
  }
}
