# overpass
Finds when a fleet of satellites can photograph sites on the ground. Give it orbits, coordinates and limits on camera tilt and sun height. For each site it returns the windows to the whole second, the best moment in each, and the longest wait between them.

Add it to your project with `stet add PATH/TO/overpass space/overpass`, and then:

```stet
import time
import space/overpass { Elements, Limits, Orbit, Span, Target, schedules }

fn main() {
  today = time.parse("2027-01-07T00:00:00Z") else panic("not a time")
  camera = Orbit(Elements {
    epoch: today,
    semi_major_axis_km: 6995.0,
    inclination: 97.86,
    ascending_node: 84.0,
  })

  lisbon = Target(latitude: 38.722, longitude: -9.139)
  limits = Limits(max_tilt: 40.0, min_sun: 15.0)
  for schedule in schedules([camera], [lisbon], limits, Span(today, today + 7 * 24h)) {
    for window in schedule.windows {
      Console.print("{window.start} to {window.end}, best at {window.best}")
    }

    Console.print("the longest wait is {schedule.longest_wait.duration()}")
  }
}
```

demo/main.stet does the same for three satellites and three sites. Build and run it with `stet build demo/main.stet -o tmp/demo && tmp/demo`.

| Call | What it does |
|-|-|
| `Orbit(Elements { … })` | An orbit, from mean elements at an epoch. It has to stay 100 km above the equator's radius, and within 1.5 million km. |
| `Target(latitude, longitude, height_km)` | A site in WGS 84, as GPS gives it. The height is optional, and from -1 to 10 km. |
| `Limits(max_tilt, min_sun)` | The most tilt and the lowest sun that the customer accepts. |
| `Span(start, end)` | The whole seconds from `start` up to `end`. |
| `schedules(orbits, targets, limits, span)` | A `Schedule` for each target, in the same order. |
| `look(orbit, target, moment)` | The `View` at one second: tilt, the satellite's elevation, the sun's height and the distance. |

Angles are in degrees. The first four fail with `OutOfRange`, which names the field and its range.

- A second is a *chance* if the satellite is above the site's horizon and both limits are met. Tilt is measured from the line to the Earth's center.
- A `Window` is one satellite's run of chances. It includes `start` and stops just before `end`, and it's cut at the ends of the span. `best` is its second with the least tilt, and `view` is what `look` gives then.
- A schedule's `windows` are in order of their starts. Those of different satellites may overlap.
- `longest_wait` is the longest `Span` with no window from any satellite, counting the ones before the first window and after the last.

## How close to life it is
Orbits are Kepler's ellipses with the steady drift from the Earth's bulge (J2), so a sun-synchronous one keeps pace with the sun. There's no drag or short wobble, so a real low satellite will be kilometers from its prediction, and more with each day. Use fresh elements. Those in a TLE are meant for another model (SGP4), and need converting. The sun is good to about 0.01° from 1950 to 2050. Clouds, hills and refraction are left out.

## Speed
Kepler's equation is solved every 32 seconds, for eight satellites at once with one in each SIMD lane. Bounds rule out the sites that are too far or too dark. For the rest, every second in between is estimated, and one that's too close to call is settled by `look`. Each group of eight satellites can run on its own core.

bench/main.stet gave these on four Xeon cores, with satellites 500 km up and 30° of tilt:

| Satellites | Sites | Days | Windows | Time | Memory |
|-:|-:|-:|-:|-:|-:|
| 200 | 1,000 | 7 | 413,472 | 0.16 s (0.57 s on one core) | 50 MB |
| 200 | 10,000 | 7 | 4,161,217 | 1.1 s | 500 MB |
| 200 | 1,000 | 365 | 20,228,119 | 8.3 s | 2.1 GB |

Calling `look` for every second of the first row would take most of a day. The search is only that slow where the tilt doesn't change at all, as under a perfectly stationary satellite, since every second then ties for best.

## What's proved, checked and tested
**Proved,** for every call that returns:
- There's one schedule for each target, and its windows are in order of their starts.
- The longest wait is inside the span, none of the schedule's windows falls in it, and no other such stretch is longer.
- A target or a pair of limits is refused exactly when a number is out of its range.

**Checked on every call.** It's proved that no schedule gets past these checks. If a bug in the search broke one, the call would panic.
- Two windows of one satellite over one site never overlap or touch.
- A window is inside the span, and its best moment is inside the window.
- At the best moment, by the angles that `look` gives, the satellite is above the horizon and both limits are met.

**Only tested:**
- That no window is missed, that each starts and ends on the right second, and that its best moment has the least tilt. Random fleets are compared with a plain version that shares no code with the package and tries every second (tests/plain.tests). With limits that a second meets exactly, and for a few pairs of a full-size search, they're compared with `look` at every second.
- That `look`'s angles are right. They're compared with that plain version, with textbook examples, and with how Landsat, Molniya and geostationary orbits behave.
- That impossible orbits and spans are refused.
