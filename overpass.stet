// Finds when a fleet of satellites can photograph sites on the ground.

pub module

import ./src/input
import ./src/orbit
import ./src/target

pub type Elements = orbit.Elements
pub type Orbit = orbit.Orbit
pub type OutOfRange = input.OutOfRange
pub type Target = target.Target
