// The units that steering and learning both work in.

// A rate, in parts per million. Even at the largest, a clock that's slowed only stands still.
pub type Ppm = Int where 0 <= it <= 1_000_000

// Times are kept in femtoseconds since 1970. A microsecond at a rate in parts per billion is a
// whole number of those, so nothing is lost to rounding, however short the ticks are.
pub const femtos_per_micro = 1_000_000_000
pub const last_femto: i128 = i128(1 << 59) * femtos_per_micro  // This is the last Moment.

pub type Femtos = i128 where -last_femto <= it <= last_femto

pub fn to_femtos(moment: Moment) -> Femtos { i128(moment.micros()) * femtos_per_micro }

pub fn to_moment(femtos: Femtos) -> Moment {
  Moment.epoch() + Int(femtos.floor_div(femtos_per_micro)) * 1us
}
