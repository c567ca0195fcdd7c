// Tells three customers when their sites can be photographed in the next three days.

import overpass { Elements, Limits, Orbit, Span, Target, schedules }
import time

const names = ["Heron", "Kestrel", "Osprey"]

// The three fly 617 km up, a third of a lap apart, and cross the equator in mid-morning.
fn fleet(epoch: Moment) -> List<Orbit> {
  [0.0, 120.0, 240.0].map(mean_anomaly => Orbit(Elements {
    epoch,
    semi_major_axis_km: 6995.0,
    eccentricity: 0.001,
    inclination: 97.86,
    ascending_node: 84.0,
    mean_anomaly,
  }))
}

fn main() {
  today = time.parse("2027-01-07T00:00:00Z") else panic("not a time")
  sites = [
    ("Nairobi", Target(latitude: -1.286, longitude: 36.817, height_km: 1.7)),
    ("Lisbon", Target(latitude: 38.722, longitude: -9.139)),
    ("Svalbard", Target(latitude: 78.223, longitude: 15.627)),
  ]

  limits = Limits(max_tilt: 40.0, min_sun: 15.0)
  found = schedules(fleet(today), sites.map(site => site.1), limits, Span(today, today + 72h))

  for i, schedule in found {
    hours = schedule.longest_wait.duration().float_seconds() / 3600.0
    Console.print(
      "{sites[i].0}: {schedule.windows.size} windows, longest wait {hours.to_fixed(1)} hours"
    )
    for window in schedule.windows {
      when =
        "{window.start} for {window.end - window.start}, best after {window.best - window.start}"
      angles = "tilt {window.view.tilt.to_fixed(1)}, sun {window.view.sun.to_fixed(1)}"
      Console.print("  {names[window.satellite].pad_end(7)} {when} ({angles})")
    }
  }
}
