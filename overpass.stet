// Finds when a fleet of satellites can photograph sites on the ground.

pub module

import ./src/input
import ./src/orbit
import ./src/schedule
import ./src/span
import ./src/target
import ./src/view

pub type Elements = orbit.Elements
pub type Limits = view.Limits
pub type Orbit = orbit.Orbit
pub type OutOfRange = input.OutOfRange
pub type Schedule = schedule.Schedule
pub type Span = span.Span
pub type Target = target.Target
pub type View = view.View
pub type Window = schedule.Window

// How the satellite sees the target at the start of the second that `moment` is in.
pub fn look(satellite: Orbit, site: Target, moment: Moment) -> View {
  view.view_at(satellite, site, moment.seconds())
}
