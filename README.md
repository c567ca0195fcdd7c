# overpass
This package finds when a fleet of satellites can photograph sites on the ground. It's for an imagery company that has to tell its customers when their sites can next be photographed, and tell its cameras what to shoot.

- A [search](#searching) takes orbits, coordinates and limits on the camera's tilt and the sun's height. For each site it returns the windows to the whole second, the best moment in each, and the longest wait between them.
- A [plan](#planning) takes cameras and customers' orders. It gives each order a shot that the fleet can really take, or says why it can't.

Add it to your project with `stet add PATH/TO/overpass space/overpass`. Each example below is a whole program, which you can save as src/main.stet and run with `stet run src/main.stet`. Use `stet build` for real work, since `stet run` doesn't optimize. Angles are in degrees, and times are UTC.

## Searching
This finds when one satellite can photograph Lisbon in the coming week.

```stet
import time
import space/overpass { Elements, Limits, Orbit, Span, Target, schedules }

fn main() {
  midnight = time.parse("2027-01-07T00:00:00Z") else panic("not a time")
  orbit = Orbit(Elements {
    epoch: midnight,
    semi_major_axis_km: 6995.0,
    inclination: 97.86,
    ascending_node: 84.0,
  })

  lisbon = Target(latitude: 38.722, longitude: -9.139)
  limits = Limits(max_tilt: 40.0, min_sun: 15.0)
  for schedule in schedules([orbit], [lisbon], limits, Span(midnight, midnight + 7 * 24h)) {
    for window in schedule.windows {
      Console.print("{window.start} to {window.end}")
      Console.print("  best at {window.best}, with tilt {window.view.tilt.to_fixed(2)}")
    }

    wait = schedule.longest_wait
    Console.print("the longest wait is from {wait.start} to {wait.end}")
  }
}
```

It finds four windows:

```text
2027-01-07T11:57:40.000Z to 2027-01-07T11:58:01.000Z
  best at 2027-01-07T11:57:50.000Z, with tilt 39.77
2027-01-10T11:12:32.000Z to 2027-01-10T11:14:15.000Z
  best at 2027-01-10T11:13:23.000Z, with tilt 32.74
2027-01-11T11:29:18.000Z to 2027-01-11T11:31:55.000Z
  best at 2027-01-11T11:30:36.000Z, with tilt 3.69
2027-01-12T11:46:44.000Z to 2027-01-12T11:48:49.000Z
  best at 2027-01-12T11:47:46.000Z, with tilt 27.24
the longest wait is from 2027-01-07T11:58:01.000Z to 2027-01-10T11:12:32.000Z
```

| Call | What it does |
|-|-|
| `Orbit(Elements { … })` | This makes an orbit from mean elements at an epoch, which have to be [in the right frame](#before-you-rely-on-it). It has to stay 100 km above the equator's radius, and within 1.5 million km. |
| `Target(latitude, longitude, height_km)` | This makes a site from WGS 84 coordinates, as GPS gives them. The height is optional, and is from -1 to 10 km. |
| `Limits(max_tilt, min_sun)` | These are the most tilt and the lowest sun that the customer accepts. |
| `Span(start, end)` | This holds the whole seconds from `start` up to `end`, so both are rounded up. |
| `schedules(orbits, targets, limits, span)` | This returns a `Schedule` for each target, in the same order. |
| `look(orbit, target, moment)` | This returns the `View` at one second, which has the tilt, the satellite's elevation, the sun's height and the distance. |

If a number is impossible, the first four fail with `OutOfRange`, which names the field and its range.

- A second is a *chance* if the satellite is above the site's horizon and both limits are met. Tilt is measured from the line to the Earth's center.
- A `Window` is one satellite's run of chances. It includes `start` and stops just before `end`, and it's cut at the ends of the span. `best` is its second with the least tilt, and `view` is what `look` gives then.
- A schedule's `windows` are in order of their starts, and then of their satellites' places in the list. Those of different satellites may overlap.
- `longest_wait` is the longest `Span` with no window from any satellite, counting the ones before the first window and after the last. Of two that are equally long, it's the first.

## Planning
A search offers one camera to everybody at once, but a camera takes time to turn and can only store so many shots. `plan` gives each order a shot of its own, or says why it can't.

```stet
import time
import space/overpass { Camera, Elements, Limits, Orbit, Order, Span, Target, plan }

fn main() {
  midnight = time.parse("2027-01-07T00:00:00Z") else panic("not a time")
  orbit = Orbit(Elements {
    epoch: midnight,
    semi_major_axis_km: 6995.0,
    inclination: 97.86,
    ascending_node: 84.0,
  })

  camera = Camera(orbit, max_tilt: 45.0, turn_rate: 2.0, settling_seconds: 5, shots_per_day: 100)
  lisbon = Order {
    site: Target(latitude: 38.722, longitude: -9.139),
    limits: Limits(max_tilt: 40.0, min_sun: 15.0),
    span: Span(midnight, midnight + 7 * 24h),
    priority: 1,
  }

  sintra = Order { ..lisbon, site: Target(38.80, -9.38) }
  svalbard = Order { ..lisbon, site: Target(78.22, 15.65) }
  found = plan([camera], [lisbon, sintra, svalbard])
  for i, outcome in found.outcomes {
    match outcome {
      :shot(shot) => Console.print("order {i}: camera {shot.satellite} at {shot.second}")
      :no_chance => Console.print("order {i}: no chance")
      :crowded_out => Console.print("order {i}: crowded out")
    }
  }

  for booking in found.bookings[0] {
    Console.print("turn {booking.turn.to_fixed(2)} degrees to order {booking.order}")
  }
}
```

Lisbon and Sintra have the same best moment, so Sintra is shot seven seconds sooner. Svalbard is in the polar night:

```text
order 0: camera 0 at 2027-01-07T11:57:50.000Z
order 1: camera 0 at 2027-01-07T11:57:43.000Z
order 2: no chance
turn 0.00 degrees to order 1
turn 3.71 degrees to order 0
```

| Call | What it does |
|-|-|
| `Camera(orbit, max_tilt, turn_rate, settling_seconds, shots_per_day)` | This makes a camera that tilts by 0 to 90 degrees, turns at 0.01 to 90 degrees a second, settles in 1 to 3,600 seconds and stores 0 or more shots in a UTC day. Anything else fails with `OutOfRange`. |
| `Order { site, limits, span, priority, told }` | This asks for one shot, by one camera at one whole second. The priority is any `Int`. `told` is optional, and is for [planning again](#planning-again). |
| `plan(cameras, orders, start, taken)` | This returns a `Plan`, with `outcomes` for the orders and `bookings` for the cameras, in the same order, and the `changed` orders. Either list may be empty. `start` and `taken` are optional, and are for [planning part-way through a day](#part-way-through-a-day). |

- An order's windows are those that `schedules` gives, with the smaller of its tilt limit and each camera's. They go by start, and then by satellite.
- The *turn* between two shots is the angle between the camera's lines of sight, against the stars. They have to be at least `settling_seconds + turn / turn_rate` apart, even across midnight. A second is *free* if it's that far from every shot that the camera has booked or taken, and that day's store isn't full.
- Orders are ranked by higher priority, then by the earlier end of their spans, and then by their places in the list. Each in turn takes the first of its windows that has a free second, and in it the free second with the least tilt, or the earliest of those that tie. A priority's [carried shots](#planning-again) are tried before any of its orders is booked that way. Two orders never share a shot.
- **A booked shot never moves, so another plan might serve more orders.**
- An `Outcome` is a `:shot` with its `satellite`, `second` and `view`, or `:no_chance` if the order has no windows, or `:crowded_out` if none of them has a free second.
- A camera's bookings are in time order. Each has its `order`'s place in the list, its `shot`, and the `turn` from the one before, which is 0 for the first.

### Planning again
An order can carry the shot that its customer was told about, as `told: Slot { satellite, second }`. That's a camera's place in the list, counted from 0, and a moment, which is rounded down to a whole second. `outcome.slot()` gives an outcome's slot, or none if it has no shot. Here both customers are told of their shots, and then Lisbon cancels.

```stet
import time
import space/overpass { Camera, Elements, Limits, Orbit, Order, Span, Target, plan }

fn main() {
  midnight = time.parse("2027-01-07T00:00:00Z") else panic("not a time")
  orbit = Orbit(Elements {
    epoch: midnight,
    semi_major_axis_km: 6995.0,
    inclination: 97.86,
    ascending_node: 84.0,
  })

  camera = Camera(orbit, max_tilt: 45.0, turn_rate: 2.0, settling_seconds: 5, shots_per_day: 100)
  lisbon = Order {
    site: Target(latitude: 38.722, longitude: -9.139),
    limits: Limits(max_tilt: 40.0, min_sun: 15.0),
    span: Span(midnight, midnight + 7 * 24h),
    priority: 1,
  }

  sintra = Order { ..lisbon, site: Target(38.80, -9.38) }
  var orders: List<Order> = [lisbon, sintra]
  first = plan([camera], orders)
  for i, outcome in first.outcomes { orders[i].told = outcome.slot() }
  _ = orders.remove(0)

  again = plan([camera], orders)
  if again.outcomes[0] is :shot(shot) { Console.print("Sintra is at {shot.second}") }
  Console.print("orders to write to: {again.changed}")
}
```

Sintra keeps its shot, though its best moment is now free:

```text
Sintra is at 2027-01-07T11:57:43.000Z
orders to write to: []
```

- A kept shot is in its camera's list like any other. Its view and its turn come from the orbits that are given now.
- **A shot isn't always kept.** The list has to have its camera, and it has to be inside the order's span, above the horizon and within both the order's limits and the camera's. It also has to be free. Otherwise the order is booked as though it carried nothing, and may get another day or camera.
- **A told shot holds against its own priority, but never a higher one.** From the highest priority down, a plan first tries that priority's carried shots, by the earlier end of their spans and then by place, and then books its other orders. So among orders of one priority, one that keeps its shot ranks above those that don't.
- `changed` has the places of the orders that carried a shot and didn't get that camera at that second, lowest first. An order that carried nothing is never in it, even if it now has a shot.
- Cameras are only known by their places. If you take one out of the list, renumber the carried and taken shots on those after it, and give those that were on it a place such as -1.

### Part-way through a day
**A plan knows only the start and the taken shots that it's given.** It doesn't read the clock or remember an earlier plan, so without them it may book a shot in the past, or on a camera that's full. Here it's 11:57:45, so Sintra has been shot, and a new order comes for it.

```stet
import time
import space/overpass { Camera, Elements, Limits, Orbit, Order, Span, Taken, Target, plan }

fn main() {
  midnight = time.parse("2027-01-07T00:00:00Z") else panic("not a time")
  orbit = Orbit(Elements {
    epoch: midnight,
    semi_major_axis_km: 6995.0,
    inclination: 97.86,
    ascending_node: 84.0,
  })

  camera = Camera(orbit, max_tilt: 45.0, turn_rate: 2.0, settling_seconds: 5, shots_per_day: 100)
  lisbon = Order {
    site: Target(latitude: 38.722, longitude: -9.139),
    limits: Limits(max_tilt: 40.0, min_sun: 15.0),
    span: Span(midnight, midnight + 7 * 24h),
    priority: 1,
  }

  sintra = Order { ..lisbon, site: Target(38.80, -9.38) }
  first = plan([camera], [lisbon, sintra])

  now = time.parse("2027-01-07T11:57:45Z") else panic("not a time")
  var taken = List<Taken>(), waiting = List<Order>()
  for i, order in [lisbon, sintra] {
    if first.outcomes[i] is :shot(shot) and shot.second < now {
      taken.push(Taken { satellite: shot.satellite, site: order.site, second: shot.second })
    } else {
      waiting.push(Order { ..order, told: first.outcomes[i].slot() })
    }
  }

  waiting.push(sintra)
  later = plan([camera], waiting, start: now, taken: taken)
  for booking in later.bookings[0] {
    Console.print("order {booking.order} at {booking.shot.second}")
  }
}
```

Lisbon keeps its shot, and the new order comes after it:

```text
order 0 at 2027-01-07T11:57:50.000Z
order 1 at 2027-01-07T11:57:58.000Z
```

- The start is rounded up to a whole second, and each order is treated as though its span began no earlier.
- `Taken { satellite, site, second }` is a shot that the camera at that place in the list has already taken. Its moment is rounded down to a whole second.
- A carried shot before the start isn't kept, and an order whose span is over has no chance. Orders are still ranked by their spans' own ends.
- Leave out an order once its shot is taken, or it's booked again.
- Give every plan all of that day's taken shots, including those of earlier plans. Just after midnight, the camera may still be turning from one of the day before.
- A taken shot counts like a booked one, for turning and for its own day's store, with its line of sight from the orbit that's given now. It belongs to no order, and is left out of the cameras' lists and their turns.
- Taken shots are never refused, even if they clash, overfill a store, come after the start or are out of the camera's sight.

## Before you rely on it
- **Elements refer to the equator and the equinox of their epoch's date, so J2000 elements need converting.** In J2000, the examples' orbit has inclination 98.010, ascending node 83.652 and argument of perigee -0.016. Given those unconverted, the search loses Lisbon's first window, so its next chance is three days later. The elements in a TLE are meant for another model (SGP4), and need converting too.
- **Give each order a real deadline.** An order with no chance is followed to the end of its span, and the whole plan waits for that. To the year 9999, it takes about two minutes on one camera, and has been timed at four.
- **Geosynchronous cameras can take minutes.** With one in the fleet, a plan can take that long for 1,000 year-long orders that accept the night. So can a 14-day search of 2,000 sites, if the orbit has no inclination. Inclined by 0.05°, that search takes about a second.
- **Use fresh elements.** Orbits are Kepler's ellipses with the steady drift from the Earth's bulge (J2), so a sun-synchronous one keeps pace with the sun. There's no drag or short wobble, so a real low satellite will be kilometers from its prediction, and more with each day.
- The sun is good to about 0.01° from 1950 to 2050. Clouds, hills and refraction are left out.

[NOTES.md](NOTES.md) has the rules that must always hold, and what happens at the edges.

## What's proved, checked and tested
**These are proved,** for every call that returns:
- There's a schedule for each target, in the same order. A window's `view` is what `look` gives for its satellite and that target at its best moment, to the last bit.
- Windows are in order of their starts, and then of their satellites.
- The longest wait is inside the span, none of the schedule's windows falls in it, and no other such stretch is longer. Of equal ones it's the first, and an empty one is at the span's start.
- No satellite or target is left out when a search shares out its work, and each pass that's found becomes a window with the same start, end and best moment. Finding the passes is only tested.
- A target, a camera or a pair of limits is refused exactly when a number is out of its range. So is an orbit, except that rounding may decide one that's within a millimeter of a limit on its height.
- A span's ends are rounded up to whole seconds. It's refused exactly when its end is then the earlier one, or is past the last second that a `Moment` holds.
- A plan has an outcome for each order and a list for each camera. The lists are in time order, and have just the orders' shots, each once and on its own camera. A shot's `view` is what `look` gives, and a booking's `turn` is measured from the shot before.
- A plan's `changed` has exactly the orders that carried a shot and didn't get that camera at that second, each once and lowest first.

**These are checked on every call.** It's proved that no schedule or plan gets past these checks. If a bug in the search or the planner broke one, the call would panic.
- At a window's best moment, `look` has the satellite above the target's horizon, the sun high enough and the tilt within the limit.
- Two windows of one satellite in one schedule never overlap or touch.
- A window is inside the span, and its best moment is inside the window.
- A camera has time to turn and settle between any two of its booked shots, and between each of those and each taken shot that the plan was given. On a UTC day when it has a booked shot, the two kinds together are no more than it can store. Shots that are far enough apart to turn by 180.5° aren't measured, and are only proved to have time for any turn up to that. That no turn is more than half a circle is only checked for those that are, since the prover can't follow an arc tangent.
- A shot is inside its order's span and isn't before the plan's start, with the satellite above the site's horizon, and within the order's limits and the camera's.

**These are only tested:**
- Every pass is found, each starts and ends on the right second, and its best moment has the least tilt. Random fleets are compared with a plain version that shares no code with the package and tries every second (test/helpers/plain.stet). With limits that a second meets exactly, and for a few pairs of two full-size searches, they're compared with `look` at every second. Longer random searches are done in [both ways](#how-it-works), which have to agree.
- The bounds that let a search skip seconds and sites are safe. They're worked out by hand. Tests measure them against the exact orbit and sun, favoring orbits at the edge of what can be solved for, and limits that a second only just meets.
- `look`'s angles are right. They're compared with that plain version, with textbook examples, and with how Landsat, Molniya and geostationary orbits behave.
- Each order gets the shot that the rules of booking give it, or the right reason for none, so nobody loses by an order that ranks below theirs. It's proved that orders are sorted by priority, end and place, but not that carried shots go first, or that orders are booked in that order, or booked at all. Random plans are compared with a plain version that tries every second of each window (test/helpers/plain_plan.tests), and with themselves less their lower orders. Some orders of full-size plans are booked again the plain way (test/full_plan.stet, and slow/all_plans.stet for the whole benchmark).
- `outcome.slot()` gives the outcome's camera and second. A carried shot is kept whenever it can be, and is never lost to a lower priority or to an equal that isn't keeping its own, so planning again with each order's own shot changes nothing. The same tests cover this, with starts, taken shots, orbits that have drifted, and orders that are cancelled, new or promoted.
- A turn's angle is right, and the bounds that let a plan skip passes and seconds are safe. The angle is compared with the plain geometry.
- A search or a plan returns, and doesn't panic.
- A search's memory is in proportion to its satellites, its sites and its windows, for short searches of a few cities (test/memory.tests).
- Orders that wait in one place take about as much memory beside others as alone (the same file, and test/large/waiting.stet). A plan's time is about in proportion to one camera's shots, where it's the store that fills (test/large/busy_camera.stet).
- The examples above print what's shown (test/readme_examples.sh).

## Inside the package
The rest of this page is for someone who works on the package, or needs to know what a large job costs.

| Where | What's there |
|-|-|
| overpass.stet | This is all that callers import, with the claims on `schedules` and `plan`. |
| src/ | This has the code, and a module's own tests are beside it. A search starts in search.stet, and a plan in planner.stet. |
| src/terms/ | This has the terms that the claims on `schedules` and `plan` are written in, and the lemmas. A term that only describes one step is beside that step. |
| test/ | This has the tests of the whole package, and the scripts that the gate runs. Their plain versions, samples and workloads are in helpers/, and the large plans are in large/. `stet test` lists those as not run, but large_plans.sh builds and runs them. |
| slow/ | This has a check that takes too long for the gate. Build and run it before you finish a change to the planner. |
| bench/ | These programs time searches and plans. |
| demo/ | This searches and plans for three satellites. Run it with `stet build demo/main.stet -o tmp/demo && tmp/demo`. |
| proofs/ | Stet saves the proofs that took a long search here. |

The gate is `stet prove --thorough`, and then `stet test --thorough --scripts`.

### How it works
Kepler's equation is solved eight times at once, with a satellite in each SIMD lane, and there are two ways from there to the windows. Both give exactly what calling `look` for every second would.
- **Low, nearly round orbits are solved for,** if the camera stays well inside the horizon (cruise.stet). Sites are grouped into regions, and each satellite jumps from one visit of a region to the next (scout.stet). Polynomials follow it through the visit (track.stet), and give the windows of 16 sites at a time (flyover.stet). About three in a thousand are too close to call, and are graded like the others below.
- **Any other orbit is swept,** which takes several times as long for each window, and far longer over a single site. It's placed every 32 seconds, bounds rule out the sites that are too far or too dark, and every second in between is graded (sweep.stet). One that's too close to call is settled by `look`.

Either way only proposes passes, and each is checked before it's offered as a window (schedule.stet).

A plan doesn't list every window. It lists when each camera comes near each region, a day at a time, for the regions that need that day (timetable.stet). An order goes through those until it has a free second (opening.stet), and only the ones that might serve it are swept (prospect.stet). Most of that is done on all cores before the order's turn (hunts.stet). Each camera's diary says which seconds are free (diary.stet), and each shot is checked before it's booked (ledger.stet).

### How long a search takes
bench/searches.stet times a day's searches, with satellites 450 to 700 km up, 30° of tilt and sites around 60 cities. It gave these on four Xeon cores with AVX-512:

| Satellites | Sites | Days | Windows | Time | On one core | Memory |
|-:|-:|-:|-:|-:|-:|-:|
| 200 | 20,000 | 14 | 13,577,733 | 0.46 s | 1.7 s | 960 MB |
| 6 | 100,000 | 30 | 4,558,120 | 0.12 s | 0.47 s | 340 MB |
| 200 | 1, in each of 50 searches | 14 | 32,482 | 15 ms | 25 ms | 9 MB |

A window takes 64 bytes, so the answer is most of that memory. With only AVX2, the first row takes 0.62 s. A program that calls `cores.use_huge_pages()` at its start saves about a seventh of that row's time, for 5% more memory. Scattered sites share less work: in bench/main.stet, a week for 200 satellites and 1,000 of them (413,472 windows) takes 69 ms.

A sweep is slowest where the tilt doesn't change at all, since every second then ties for best. A perfectly stationary satellite takes 0.6 s for a day over 100 sites, and one that's inclined by 0.05° takes 0.01 s.

### How long a plan takes
bench/orders.stet times plans for 200 such satellites and 20,000 orders around 60 cities, each with its own limits and a span of up to 14 days:

| Cameras | Shots | Crowded out | Time | On one core | Memory |
|-|-:|-:|-:|-:|-:|
| 25° to 50° of tilt, 1.5° to 3° a second, 100 to 200 shots a day | 17,275 | 28 | 0.4 s | 1.0 s | 50 MB |
| 45° to 90° of tilt | 17,329 | 2 | 0.9 s | 1.8 s | 120 MB |
| 1 to 3 shots a day | 5,876 | 11,427 | 0.5 s | 1.8 s | 50 MB |
| 0.01° to 0.02° a second | 16,047 | 1,256 | 0.8 s | 2.4 s | 50 MB |
| Eight are geosynchronous or on Molniya orbits | 17,315 | 32 | 3.4 s | 5.9 s | 60 MB |

Planning those again, with each order carrying its shot, takes less time than the first plan did. In the first row, cancelling 200 orders changes none of the other 17,098 shots, and moving each satellite about 5 km along its orbit changes 301 of 17,275. Where 20,000 orders fill the passes over Iberia, that changes 725, and one urgent order changes 3 (test/large/told_shots.stet).

One camera takes 2 s for 100,000 shots, and 0.2 s to plan them again (test/large/busy_year.stet). 20,000 year-long orders and one with no chance take 1 s and 150 MB (test/large/waiting.stet). These take longer:
- With 200 cameras that all tilt by 90° and turn at 0.01° a second, it's 5 s. With the second row's cameras and orders that allow no tilt at all, it's 7 s. With that row's cameras and sites all over the globe, it's 2 s and 600 MB.
- A window that lasts for days is swept to its end. One geosynchronous camera in the fleet takes 19 s if every order lasts 14 days and accepts the night, and 0.7 s if they want daylight.
- An order that gets no shot is followed to the end of its span, which takes about 2 s a year with 200 cameras.
- An order skips a long run of days on which every store is full, but looks at each full pass on any other day. So where orders fill a region's passes for months, the time grows faster than they do: 400,000 on one camera, sorted by latitude, take 12 s.
- Once a day is needed in many regions, an order that's crowded into it has it listed for all of them, and it's kept. That's 40 MB a day with 200 cameras and sites all over the globe, so a backlog of three weeks takes 1 GB.
