// Laws about a whole run of calls. This file is only here for its proofs, and users can't import
// it.

import ./motor { Motor }
import ./src/simulated/scripted_motor { ScriptedMotor }
import ./townclock { Driver, Settings, Span }

pub type Event = tick(Duration) | poll([Span?; 5])

// Between any two readings, whatever the references said, the clock hasn't gone backwards, and it
// differs from the oscillator by no more than its limit and a microsecond of rounding. The result
// is what the oscillator counted, in microseconds.
pub fn run(edit driver: Driver<5>, events: [Event]) -> Int {
  claim driver.now() >= (old driver).now()
  claim if succeeds {
    correction = (driver.now() - (old driver).now()).micros() - result
    correction.abs() * 1_000_000 < result * (old driver).slew_limit() + 1_000_000
  }

  var counted = 0
  for event in events {
    invariant (driver.exact_time() - (old driver).exact_time() - counted * 1_000_000_000).abs()
      <= counted * driver.slew_limit() * 1000

    match event {
      :tick(elapsed) => {
        driver.tick(elapsed)
        counted += elapsed.micros()
      }
      :poll(reports) => _ = driver.poll(reports)
    }
  }

  counted
}

// The step that the hands should show at a time.
spec fn step_at(time: Moment, settings: Settings) -> Int {
  time.micros().floor_div(settings.step.micros())
}

// Whichever pulses and confirmations are lost, the hands really show the reported time, less the
// pulses that are owed. One of those may have moved them already, but they're never ahead.
pub fn run_hands(
  start: Moment,
  settings: Settings,
  events: [Event],
  edit motor: ScriptedMotor,
) -> Driver<5> {
  proved require motor.position == step_at(start, settings)
  claim motor.position <= step_at(result.now(), settings)
  claim 0 <= motor.position + result.pulses_owed() - step_at(result.now(), settings) <= 1

  // Memory stays fixed, from the start and through every pulse. This can't be claimed of a tick
  // alone, since the caller's motor may allocate.
  claim never allocates

  var driver = Driver<5>.new(start, settings)
  for event in events {
    invariant driver.step() == settings.step
    invariant 0 <= motor.position - driver.last_confirmed_step() <= 1
    invariant motor.position <= step_at(driver.now(), settings)

    match event {
      :tick(elapsed) => with Motor = edit motor {
        driver.tick(elapsed) catch _ {}  // The rule holds even if a tick is refused.
      }
      :poll(reports) => _ = driver.poll(reports)
    }
  }

  driver
}
