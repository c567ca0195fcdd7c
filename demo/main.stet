// Tells three customers when their sites can be photographed in the next three days, and then
// plans a morning's orders.

import overpass { Camera, Elements, Limits, Orbit, Order, Span, Target, plan, schedules }
import time

const names = ["Heron", "Kestrel", "Osprey"]

// The three fly 617 km up, a third of a lap apart, and cross the equator in mid-morning.
fn fleet(epoch: Moment) -> List<Orbit> {
  [0.0, 120.0, 240.0].map(mean_anomaly => Orbit(Elements {
    epoch,
    semi_major_axis_km: 6995.0,
    eccentricity: 0.001,
    inclination: 97.86,
    ascending_node: 84.0,
    mean_anomaly,
  }))
}

fn main() {
  midnight = time.parse("2027-01-07T00:00:00Z") else panic("not a time")
  show_windows(midnight)
  show_plan(midnight)
}

fn show_windows(midnight: Moment) {
  sites = [
    ("Nairobi", Target(latitude: -1.286, longitude: 36.817, height_km: 1.7)),
    ("Lisbon", Target(latitude: 38.722, longitude: -9.139)),
    ("Svalbard", Target(latitude: 78.223, longitude: 15.627)),
  ]

  limits = Limits(max_tilt: 40.0, min_sun: 15.0)
  found =
    schedules(fleet(midnight), sites.map(site => site.1), limits, Span(midnight, midnight + 72h))

  for i, schedule in found {
    hours = schedule.longest_wait.duration().float_seconds() / 3600.0
    Console.print(
      "{sites[i].0}: {schedule.windows.size} windows, longest wait {hours.to_fixed(1)} hours"
    )
    for window in schedule.windows {
      when =
        "{window.start} for {window.end - window.start}, best after {window.best - window.start}"
      angles = "tilt {window.view.tilt.to_fixed(1)}, sun {window.view.sun.to_fixed(1)}"
      Console.print("  {names[window.satellite].pad_end(7)} {when} ({angles})")
    }
  }
}

fn show_plan(midnight: Moment) {
  cameras = fleet(midnight).map(
    orbit => Camera(orbit, max_tilt: 45.0, turn_rate: 2.0, settling_seconds: 5, shots_per_day: 2)
  )
  wanted = [
    ("Lisbon", Target(38.722, -9.139), 1),
    ("Sintra", Target(38.80, -9.38), 2),
    ("Porto", Target(41.15, -8.61), 1),
    ("Cascais", Target(38.70, -9.42), 1),
    ("Faro", Target(37.02, -7.93), 0),
    ("Svalbard", Target(78.223, 15.627), 1),
  ]

  (limits, span) = (Limits(max_tilt: 40.0, min_sun: 15.0), Span(midnight, midnight + 24h))
  found = plan(cameras, wanted.map(((_, site, priority)) => Order { site, limits, span, priority }))

  Console.print("\nToday's orders:")
  for i, outcome in found.outcomes {
    answer = match outcome {
      :shot(shot) => "{names[shot.satellite]} at {shot.second} (tilt {shot.view.tilt.to_fixed(1)})"
      :no_chance => "no chance"
      :crowded_out => "crowded out"
    }

    Console.print("  {wanted[i].0.pad_end(8)} {answer}")
  }

  for satellite, bookings in found.bookings {
    Console.print("{names[satellite]}: {bookings.size.with_noun("shot", "shots")}")
    for booking in bookings {
      Console.print(
        "  {booking.shot.second} {wanted[booking.order].0} (turn {booking.turn.to_fixed(1)})"
      )
    }
  }
}
