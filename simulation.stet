// A simulated town to try the driver in, with a drifting oscillator and references that misbehave.
// The same seed always gives the same town. The simulated hands are in dial.stet.

pub module

import random
import ./src/simulated/oscillator
import ./src/simulated/reference
import ./townclock { Span }

pub type Oscillator = oscillator.Oscillator
pub type Reference = reference.Reference
pub type Behavior = reference.Behavior

// The references go wrong independently, so now and then most of them are wrong at once.
pub type Town<n> {
  pub readonly true_time: Moment,
  pub readonly oscillator: Oscillator,
  pub readonly references: [Reference; n],
}

pub fn Town.new<n>(true_time: Moment, seed: Int) -> Town<n> {
  var references = [Reference.new(true_time, random.stream(seed, 1)); n]
  for i in 1..n {
    references[i] = Reference.new(true_time, random.stream(seed, i + 1))
  }

  Town { true_time, oscillator: Oscillator.new(random.stream(seed, 0)), references }
}

// Lets true time go by, and returns what the oscillator counted meanwhile.
pub fn Town.wait<n>(edit self, elapsed: Duration) -> Duration {
  require elapsed >= 0s

  @true_time += elapsed
  @oscillator.count(elapsed)
}

// Asks each reference for the time.
pub fn Town.reports<n>(edit self) -> [Span?; n] {
  var reports: [Span?; n] = [none; n]
  for i in 0..n { reports[i] = @references[i].report(@true_time) }
  reports
}
