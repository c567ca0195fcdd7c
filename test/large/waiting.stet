// Plans 20,000 year-long orders that are soon shot, beside others that have to wait.

import overpass { Limits, Order, plan }
import unix
import ../helpers/readme { camera, order_for }
import ./checks { confirm, last_shot }

fn confirm_memory(what: Str) {
  :ok(_, _, peak) = Process.resource_usage() else panic("the memory can't be measured")
  confirm(peak < 500_000_000, "{what} took {peak / 1_000_000} MB")
}

fn main() {
  cameras =
    List.filled_by(200, i => camera(mean_anomaly: 137.0 * F64(i), ascending_node: 1.8 * F64(i)))
  grid = List.filled_by(20_000, i => order_for(F64(i / 200 - 50), 1.8 * F64(i % 200), days: 365))
  alone = plan(cameras, grid).outcomes
  confirm(last_shot(alone) == "01-08T20:48:46", "the grid ends at {last_shot(alone)}")

  for priority in [1, 2] {
    svalbard = Order { ..order_for(78.22, 15.65, days: 365), priority }
    spring = plan(cameras, copy grid + [svalbard]).outcomes
    confirm(spring[..grid.size] == alone, "waiting for spring changed the grid")
    confirm(last_shot(spring[grid.size..]) == "03-29T10:27:04", "Svalbard has the wrong shot")
    confirm_memory("waiting for spring")

    dark = plan(cameras, copy grid + [Order { ..svalbard, limits: Limits(40.0, 40.0) }]).outcomes
    confirm(dark == alone + [:no_chance], "an order with no chance changed the grid, or got a shot")
    confirm_memory("an order with no chance")
  }

  arctic = List.filled_by(1000, i => Order {
    ..order_for(70.0 + 0.015 * F64(i), 137.5 * F64(i), days: 365),
    priority: i % 3,
  })

  confirm(plan(cameras, grid + arctic).outcomes[..20_000] == alone, "the Arctic changed the grid")
  confirm_memory("the whole Arctic waiting for spring")
}
