// Checks the driver's basic calls. Each larger subject has a file in tests/.

import ./dial { Dial }
import ./tests/helpers { noon, says }

with Motor = Dial.new(noon, 1m)

// These two are for the files in tests/, which can't see a driver's fields.
pub fn has_same_clock<n>(driver: Driver<n>, other: Driver<n>) -> Bool {
  driver.clock == other.clock
}

pub fn without_preference<n>(driver: Driver<n>) -> Driver<n> {
  Driver<n> { ..driver, prefers_first: false }
}

test "the clock follows the majority, and the hands follow the clock" {
  var driver = Driver<3>.new(noon)
  agreement = driver.poll([says(noon + 2s), says(noon - 1h), says(noon + 2s)])
  expect agreement.verdicts == [Verdict.accepted, :rejected, :accepted]
  expect driver.now() == noon and driver.lag() == 2s

  // The oscillator hasn't counted a minute yet, but the reported time has.
  driver.tick(59.95s)
  expect driver.now() == noon + 60_009_950us and Motor.shows == noon + 1m

  driver.tick(1h)
  expect driver.now() == noon + 1h + 61.95s and Motor.steps_taken == 61
  expect driver.lag() == 0s and driver.pulses_owed() == 0
}

test "a fast clock has a negative lag, which shrinks as the clock runs slow" {
  var driver = Driver<1>.new(noon)
  _ = driver.poll([says(noon - 2s)])
  expect driver.lag() == -2s

  driver.tick(500s)
  expect driver.now() == noon + 499.5s and driver.lag() == -1.5s
  driver.tick(1h)
  expect driver.now() == noon + 1h + 498s and driver.lag() == 0s
}

test "a liar who stretches the span can't pull a right clock toward its middle" {
  var driver = Driver<3>.new(noon)
  agreement = driver.poll([says(noon), Span.around(noon, 1h), says(noon + 59m)])
  expect agreement.span == Span { earliest: noon - 10ms, latest: noon + 59m + 10ms }
  expect driver.lag() == 0s
}

test "the settings choose the limits and the step" with Motor = Dial.new(noon, 1s) {
  var driver = Driver<1>.new(noon, Settings { slew_limit: 100_000, drift_limit: 0, step: 1s })
  driver.tick(1m)
  _ = driver.poll([says(noon + 60.02s)])
  expect driver.trim_ppb() == 0

  _ = driver.poll([says(noon + 1h)])
  driver.tick(100s)
  expect driver.now() == noon + 170s and Motor.steps_taken == 170
}

test "a refused tick sends nothing" {
  var driver = Driver<1>.new(noon)
  expect driver.tick(-1s) fails :negative
  expect driver.now() == noon and Motor.pulse never called
}

// This only compiles for a type that neither owns nor borrows memory.
fn plain_copy<T: Plain>(value: T) -> T { value }

test "a driver has nowhere to grow" {
  driver = Driver<5>.new(noon)
  expect plain_copy(driver) == driver
}
