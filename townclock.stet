// A driver for a town-hall clock.

pub module

import ./src/drift
import ./src/marzullo
import ./src/steering

pub type Span = marzullo.Span
pub type Verdict = marzullo.Verdict
pub type Agreement<n> = marzullo.Agreement<n>
pub type Ppm = drift.Ppm
pub type TickError = steering.TickError
