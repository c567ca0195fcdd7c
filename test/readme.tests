// What the README's examples find, in more detail than they print.

import overpass { Order, Span, plan, schedules }
import ./helpers/cases { at, carrying, short, shots, taken_at }
import ./helpers/readme { camera, lisbon, sintra, svalbard }

test "the README's search gives Lisbon four windows" {
  Order { site, limits, span, .. } = lisbon()
  found = schedules([camera().orbit], [site], limits, span)[0]
  expect found.windows.map(
    it => "{short(it.start)} {short(it.end)} {short(it.best)} {it.view.tilt.to_fixed(2)}"
  )
    == [
      "07T11:57:40 07T11:58:01 07T11:57:50 39.77",
      "10T11:12:32 10T11:14:15 10T11:13:23 32.74",
      "11T11:29:18 11T11:31:55 11T11:30:36 3.69",
      "12T11:46:44 12T11:48:49 12T11:47:46 27.24",
    ]

  expect found.longest_wait == Span(at("07T11:58:01"), at("10T11:12:32"))
}

test "the README's plan from part-way through a day keeps one shot and adds another" {
  orders = [carrying(lisbon(), "07T11:57:50"), svalbard(), sintra()]
  found = plan([camera()], orders, at("07T11:57:45"), [taken_at("07T11:57:43", sintra().site)])
  expect shots(found) == ["0 at 07T11:57:50", "2 at 07T11:57:58"]
}
