// Keeps count of where the hands are on a twelve-hour dial, and sends the pulses that put them
// right. Each time here is a time past some twelve o'clock, in which whole turns don't count.

import ../motor { Motor, Polarity, Step }

// The position is the last step that the motor confirmed, counted from twelve. Pulses are worked
// out from the time itself, and not from each tick's length, so no rounding can build up.
pub type Hands {
  pub readonly step: Step,
  pub readonly position: Int,

  // A pulse went unconfirmed, so the hands may be a step further on.
  pub readonly is_in_doubt: Bool = false,
}
  claim 0 <= @position < steps_per_turn(@step)

// Returns hands that show a time, rounded down to a whole step.
pub fn Hands.new(shows: Duration, step: Step) -> Hands {
  Hands { step, position: step_at(shows, step) }
}

// Returns the time past twelve that the confirmed pulses have brought the hands to.
pub fn Hands.shows(self) -> Duration { @position * @step }

// Returns how many pulses the hands need before they're right for `time`, or waiting for it.
pub fn Hands.owed(self, time: Duration) -> Int {
  lead = @lead(time)
  Int(@is_in_doubt) + if @waits_at(lead) { 0 } else { steps_per_turn(@step) - lead }
}

// Returns how far ahead of `time` the hands are waiting, or 0 if they aren't.
pub fn Hands.waiting_ahead(self, time: Duration) -> Duration {
  lead = @lead(time)
  if @waits_at(lead) { lead * @step } else { 0s }
}

// Sends the pulses that are owed. It stops at one that's unconfirmed, which the next call repeats.
pub fn Hands.catch_up(edit self, time: Duration) {
  claim terminates
  claim @step == old @step
  claim before Motor.pulse(_) { Motor.pulse never returned :unconfirmed }

  for _ in 0..@owed(time) {
    next = @next_position()
    @is_in_doubt = Motor.pulse(polarity_of(next)) is :unconfirmed
    if @is_in_doubt { return }
    @position = next
  }
}

// Returns how many steps the hands will be ahead of `time` once any unconfirmed pulse is confirmed.
// Hands that are a step behind are all but a whole turn ahead.
fn Hands.lead(self, time: Duration) -> Int {
  settled = if @is_in_doubt { @next_position() } else { @position }
  lead = settled - step_at(time, @step)
  if lead < 0 { lead + steps_per_turn(@step) } else { lead }
}

fn Hands.waits_at(self, lead: Int) -> Bool { lead <= steps_per_hour(@step) }

fn Hands.next_position(self) -> Int {
  if @position + 1 == steps_per_turn(@step) { 0 } else { @position + 1 }
}

fn steps_per_hour(step: Step) -> Int { 1h / step }

// This is even, so the polarity goes on alternating as the hands pass twelve.
fn steps_per_turn(step: Step) -> Int { 12 * steps_per_hour(step) }

fn step_at(time: Duration, step: Step) -> Int {
  time.micros().floor_mod(12h.micros()) / step.micros()
}

fn polarity_of(position: Int) -> Polarity {
  if position % 2 == 0 { :positive } else { :negative }
}
