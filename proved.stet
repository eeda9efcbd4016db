// Laws about a whole run of calls. This file is only here for its proofs, and users can't import
// it.

import ./townclock { Driver, Span }

pub type Event = tick(Duration) | poll([Span?; 5])

// Between any two readings, whatever the references said, the clock hasn't gone backwards, and it
// differs from the oscillator by no more than its limit and a microsecond of rounding. The result
// is what the oscillator counted, in microseconds.
pub fn run(edit driver: Driver<5>, events: [Event]) -> Int {
  claim driver.now() >= (old driver).now()
  claim if succeeds {
    correction = (driver.now() - (old driver).now()).micros() - result
    correction.abs() * 1_000_000 < result * (old driver).slew_limit() + 1_000_000
  }

  var counted = 0
  for event in events {
    invariant (driver.exact_time() - (old driver).exact_time() - counted * 1_000_000_000).abs()
      <= counted * driver.slew_limit() * 1000

    match event {
      :tick(elapsed) => {
        driver.tick(elapsed)
        counted += elapsed.micros()
      }
      :poll(reports) => _ = driver.poll(reports)
    }
  }

  counted
}
