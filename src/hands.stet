// Keeps count of where the hands are, and sends the pulses that bring them up to a time.

import ../motor { Motor, Polarity, Step }

// The position is the last step that the motor confirmed, counted from 1970. Pulses are worked out
// from the time itself, and not from each tick's length, so no rounding can build up.
pub type Hands { step: Step, position: Int }

// The hands have to be showing `start`, rounded down to a whole step.
pub fn Hands.new(start: Moment, step: Step) -> Hands {
  Hands { step, position: step_at(start, step) }
}

// Returns how many pulses the hands need before they show `now`.
pub fn Hands.owed(self, now: Moment) -> Int { step_at(now, @step) - @position }

// Sends the pulses that are owed. It stops at one that's unconfirmed, which the next call repeats.
pub fn Hands.catch_up(edit self, now: Moment) {
  due = step_at(now, @step)
  while @position < due {
    if Motor.pulse(polarity_of(@position + 1)) is :unconfirmed { return }
    @position += 1
  }
}

fn step_at(time: Moment, step: Step) -> Int { time.micros().floor_div(step.micros()) }

fn polarity_of(position: Int) -> Polarity {
  if position % 2 == 0 { :positive } else { :negative }
}
