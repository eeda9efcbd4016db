// The law on the reported time.

part of proved

// Between any two readings, whatever the references said, the clock hasn't gone backwards, and it
// differs from the oscillator by no more than its limit and a microsecond of rounding. The result
// is what the oscillator counted, in microseconds.
pub fn time_keeps_its_limits(edit driver: Driver<5>, calls: [Call]) -> Int {
  claim driver.now() >= (old driver).now()
  claim if succeeds {
    correction = (driver.now() - (old driver).now()).micros() - result
    correction.abs() * 1_000_000 < result * (old driver).slew_limit() + 1_000_000
  }

  // No tick is dropped, and none is refused unless it's negative or the end of time is near.
  claim if succeeds { result == length(calls) }
  claim if fails {
    any at in 0..calls.size {
      calls[at] is :tick(elapsed)
        and (elapsed < 0s or (old driver).now().micros() + 2 * length(calls[..=at]) >= 1 << 59)
    }
  }

  var counted = 0
  for at, call in calls {
    invariant counted == length(calls[..at])
    invariant (driver.exact_time() - (old driver).exact_time() - counted * 1_000_000_000).abs()
      <= counted * driver.slew_limit() * 1000

    match call {
      :tick(elapsed) => {
        driver.tick(elapsed)
        counted += elapsed.micros()
      }
      :poll(reports) => _ = driver.poll(reports)
      :tell(shows) => driver.tell_hands(shows)
    }
  }

  counted
}
