// The motor that turns the hands. A program provides this port, for real hands or simulated ones.

pub module

// How far one pulse moves the hands. It has to divide an hour exactly.
pub type Step = Duration where it > 0s and 1h.micros() % it.micros() == 0

// Steps are counted from twelve o'clock. A positive pulse moves the hands to an even step, and a
// negative one to an odd step. To keep that so, hands that are turned without the motor have to be
// moved an even number of steps in all.
pub type Polarity = positive | negative

// A pulse is confirmed if the hands are at the step that it leads to, whether it moved them or they
// were there already. It's unconfirmed if they may not be, as when the motor is busy or jammed, or
// its answer was lost.
pub type Outcome = confirmed | unconfirmed

// As in a real tower clock, the motor has to ignore a pulse of the same polarity as the last one
// that moved it. That's what makes it safe to repeat an unconfirmed pulse.
//
// A motor that's working has to confirm a pulse that it ignores as a repeat, since the hands are
// already at that step. Otherwise the driver repeats it for ever, and the hands stop.
pub port Motor {
  pulse(polarity: Polarity) -> Outcome
}
