// Finds the whole-number combinations of some vectors that land closest to a target.

pub module

import ./core/bounds
import ./core/error

pub type Bounds = bounds.Bounds
pub type Error = error.Error
