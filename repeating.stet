// A map whose keys are arithmetic progressions that never share a number.

pub module

import ./progression

must only panic explicitly

pub type Progression = progression.Progression
pub type Invalid = progression.Invalid
