// A driver for a town-hall clock.

pub module

import ./src/marzullo

pub type Span = marzullo.Span
pub type Verdict = marzullo.Verdict
pub type Agreement<n> = marzullo.Agreement<n>
