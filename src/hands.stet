// Keeps count of where the hands are, and sends the pulses that bring them up to a time.

import ../motor { Motor, Polarity, Step }

// A count of steps since 1970. At a microsecond each, this covers every Moment.
pub type Position = Int where -(1 << 59) <= it <= 1 << 59

// The position is the last step that the motor confirmed. Pulses are worked out
// from the time itself, and not from each tick's length, so no rounding can build up.
pub type Hands { pub readonly step: Step, pub readonly position: Position }

// The hands have to be showing `start`, rounded down to a whole step.
pub fn Hands.new(start: Moment, step: Step) -> Hands {
  Hands { step, position: step_at(start, step) }
}

// Returns how many pulses the hands need before they show `now`.
pub fn Hands.owed(self, now: Moment) -> Int { step_at(now, @step) - @position }

// Sends the pulses that are owed. It stops at one that's unconfirmed, which the next call repeats.
pub fn Hands.catch_up(edit self, now: Moment) {
  claim terminates
  claim @step == old @step
  claim @position == old @position + Motor.pulse.calls.count(call => call.result is :confirmed)

  // Each pulse is for the step after the last confirmed one, and that step's time has come.
  claim before Motor.pulse(polarity) {
    next = old @position + Motor.pulse.calls.count(call => call.result is :confirmed) + 1
    next * (old @step).micros() <= now.micros() and (polarity is :positive) == (next % 2 == 0)
  }

  claim before Motor.pulse(_) { Motor.pulse never returned :unconfirmed }
  claim if not (old self).is_ahead_of(now) { not @is_ahead_of(now) }
  claim not @is_behind(now) or last Motor.pulse returned :unconfirmed

  due = step_at(now, @step)
  while @position < due {
    invariant @position
      == old @position + Motor.pulse.calls.count(call => call.result is :confirmed)

    if Motor.pulse(polarity_of(@position + 1)) is :unconfirmed { return }
    @position += 1
  }
}

pub spec fn Hands.is_ahead_of(self, time: Moment) -> Bool {
  @position * @step.micros() > time.micros()
}

pub spec fn Hands.is_behind(self, time: Moment) -> Bool {
  (@position + 1) * @step.micros() <= time.micros()
}

fn step_at(time: Moment, step: Step) -> Position { time.micros().floor_div(step.micros()) }

fn polarity_of(position: Int) -> Polarity {
  if position % 2 == 0 { :positive } else { :negative }
}
