// Keeps count of where the hands are on a twelve-hour dial, and sends the pulses that put them
// right. Each time here is a time past some twelve o'clock, in which whole turns don't count.

import ../motor { Motor, Polarity, Step }

// The position is the last step that the motor confirmed, counted from twelve. Pulses are worked
// out from the time itself, and not from each tick's length, so no rounding can build up.
pub type Hands {
  pub readonly step: Step,
  pub readonly position: Int,

  // A pulse went unconfirmed, so the hands may be a step further on.
  pub readonly is_in_doubt: Bool = false,
}
  claim 0 <= @position < steps_per_turn(@step)

// Returns hands that show a time, rounded down to a whole step.
pub fn Hands.new(shows: Duration, step: Step) -> Hands {
  claim result.shows().micros() == on_dial(shows.micros(), step) and not result.is_in_doubt

  Hands { step, position: step_at(shows, step) }
}

// Returns the time past twelve that the confirmed pulses have brought the hands to.
pub fn Hands.shows(self) -> Duration { @position * @step }

// Returns how many pulses the hands need before they're right for `time`, or waiting for it.
pub fn Hands.owed(self, time: Duration) -> Int {
  spec ahead = @ahead_of(time.micros())
  claim (result - Int(@is_in_doubt)) * @step.micros()
    == if ahead <= 1h.micros() { 0 } else { 12h.micros() - ahead }

  lead = @lead(time)
  Int(@is_in_doubt) + if @waits_at(lead) { 0 } else { steps_per_turn(@step) - lead }
}

// Returns how far ahead of `time` the hands are waiting, or 0 if they aren't.
pub fn Hands.waiting_ahead(self, time: Duration) -> Duration {
  spec ahead = @ahead_of(time.micros())
  claim result.micros() == if ahead <= 1h.micros() { ahead } else { 0 }

  lead = @lead(time)
  if @waits_at(lead) { lead * @step } else { 0s }
}

// Sends the pulses that are owed. It stops at one that's unconfirmed, which the next call repeats.
pub fn Hands.catch_up(edit self, time: Duration) {
  claim terminates
  claim @step == old @step

  // Each confirmed pulse counts for one step, and pays off one that was owed.
  claim @position == (old self).position_after(confirmed_pulses())
  claim @owed(time) == (old self).owed(time) - confirmed_pulses()

  // Each pulse is owed, and is for the step after the last confirmed one.
  claim before Motor.pulse(polarity) {
    confirmed_pulses() < (old self).owed(time)
      and (polarity is :positive) == ((old @position + confirmed_pulses() + 1) % 2 == 0)
  }

  claim before Motor.pulse(_) { Motor.pulse never returned :unconfirmed }
  claim @is_in_doubt == last Motor.pulse returned :unconfirmed
  claim @owed(time) == 0 or @is_in_doubt

  for sent in 0..@owed(time) {
    invariant confirmed_pulses() == sent and @position == (old self).position_after(sent)
    invariant @owed(time) == (old self).owed(time) - sent

    next = @next_position()
    @is_in_doubt = Motor.pulse(polarity_of(next)) is :unconfirmed
    if @is_in_doubt { return }
    @position = next
  }
}

// How many pulses the motor has confirmed so far, in the call that a claim is about.
pub spec fn confirmed_pulses() -> Int { Motor.pulse.calls.count(call => call.result is :confirmed) }

// What right hands show for a time, in microseconds past twelve.
pub spec fn on_dial(micros: Int, step: Step) -> Int {
  past_twelve = micros.floor_mod(12h.micros())
  past_twelve - past_twelve % step.micros()
}

// How far round the dial it is from right hands to these, in microseconds. It counts from the step
// that any unconfirmed pulse leads to.
pub spec fn Hands.ahead_of(self, micros: Int) -> Int {
  ((@position + Int(@is_in_doubt)) * @step.micros() - on_dial(micros, @step)).floor_mod(
    12h.micros()
  )
}

// Where up to a turn of steps would bring the hands.
pub spec fn Hands.position_after(self, steps: Int) -> Int {
  turn = steps_per_turn(@step)
  if @position + steps < turn { @position + steps } else { @position + steps - turn }
}

// Returns how many steps the hands will be ahead of `time` once any unconfirmed pulse is confirmed.
// Hands that are a step behind are all but a whole turn ahead.
fn Hands.lead(self, time: Duration) -> Int {
  settled = if @is_in_doubt { @next_position() } else { @position }
  lead = settled - step_at(time, @step)
  if lead < 0 { lead + steps_per_turn(@step) } else { lead }
}

fn Hands.waits_at(self, lead: Int) -> Bool { lead <= steps_per_hour(@step) }

fn Hands.next_position(self) -> Int {
  if @position + 1 == steps_per_turn(@step) { 0 } else { @position + 1 }
}

fn steps_per_hour(step: Step) -> Int {
  claim result * step.micros() == 1h.micros() and result >= 1

  1h / step
}

// This is even, so the polarity goes on alternating as the hands pass twelve.
fn steps_per_turn(step: Step) -> Int { 12 * steps_per_hour(step) }

fn step_at(time: Duration, step: Step) -> Int {
  time.micros().floor_mod(12h.micros()) / step.micros()
}

fn polarity_of(position: Int) -> Polarity {
  if position % 2 == 0 { :positive } else { :negative }
}
