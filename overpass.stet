// Finds when a fleet of satellites can photograph sites on the ground.

pub module

import ./src/input
import ./src/target

pub type OutOfRange = input.OutOfRange
pub type Target = target.Target
