// A simulated time reference. It's honest for about five days at a time, and then misbehaves in
// some way for about a day.

import random
import ../marzullo { Span }

pub type Behavior =
  | honest
  | silent
  | wrong_by(Duration)      // It's off by a fixed amount, and as sure of itself as ever.
  | stuck_at(Moment)        // It repeats one time.
  | creeping_since(Moment)  // It gains 100 ppm, so at first its lie looks like the truth.
  | conspiring              // It's two seconds fast, and so is every other conspirator.
  | backwards               // It reports its ends the wrong way round.

pub type Reference {
  pub readonly behavior: Behavior = :honest,
  error: Duration,  // It claims to be within this much of the true time.
  changes_at: Moment,
  rng: random.Rng,
}

pub fn Reference.new(now: Moment, take rng: random.Rng) -> Reference {
  error = rng.between(5, 50) * 1ms
  changes_at = now + honest_spell(edit rng)
  Reference { error, changes_at, rng }
}

// Returns what it says when the true time is `truth`.
pub fn Reference.report(edit self, truth: Moment) -> Span? {
  if truth >= @changes_at { @change_behavior(truth) }

  // The true time may be anywhere in an honest report, even at one end.
  reading = truth + @rng.between(-@error.micros(), @error.micros()) * 1us
  match @behavior {
    :honest => Span.around(reading, @error)
    :silent => none
    :wrong_by(offset) => Span.around(reading + offset, @error)
    :stuck_at(time) => Span.around(time, @error)
    :creeping_since(start) => Span.around(reading + (truth - start) / 10_000, @error)
    :conspiring => Span.around(reading + 2s, @error)
    :backwards => Span { earliest: reading + @error, latest: reading - @error }
  }
}

fn Reference.change_behavior(edit self, now: Moment) {
  if @behavior is :honest {
    @behavior = random_fault(edit @rng, now)
    @changes_at = now + @rng.between(1, 48) * 1h
  } else {
    @behavior = :honest
    @changes_at = now + honest_spell(edit @rng)
  }
}

fn honest_spell(edit rng: random.Rng) -> Duration { rng.between(1, 240) * 1h }

fn random_fault(edit rng: random.Rng, now: Moment) -> Behavior {
  match rng.below(6) {
    0 => :silent
    1 => :wrong_by(rng.between(-3_600_000, 3_600_000) * 1ms)
    2 => :stuck_at(now)
    3 => :creeping_since(now)
    4 => :conspiring
    else => :backwards
  }
}
