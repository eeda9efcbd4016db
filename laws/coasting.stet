// The laws on what the clock does with no majority.

part of proved

spec fn lacks_majority(reports: [Span?]) -> Bool {
  every moment: Moment { not has_majority(reports, moment) }
}

spec fn is_outage(calls: [Call]) -> Bool {
  every call in calls {
    if call is :poll(reports) { lacks_majority(reports) }
  }
}

// How far the reported time is behind the estimate, in femtoseconds.
spec fn lag_of(driver: Driver<5>) -> Int { driver.exact_estimate() - driver.exact_time() }

// How far a clock is from where its learned rate alone would have taken it, in femtoseconds.
spec fn strayed(before: Driver<5>, micros: Int, after: Driver<5>) -> Int {
  after.exact_time() - before.exact_time() - micros * (1_000_000_000 + before.trim_ppb())
}

// However long there's no majority, the learned rate stays as it was. If the limit leaves room for
// that rate, the error goes on shrinking, and the clock strays from that rate by no more than the
// error. So with none it runs at exactly that rate.
pub fn coast_keeps_learned_rate(edit driver: Driver<5>, calls: [Call]) {
  proved require is_outage(calls)
  spec trim = (old driver).trim_ppb()
  spec spare = (old driver).slew_limit() * 1000 - trim.abs()
  spec lag = lag_of(old driver)
  claim driver.trim_ppb() == trim
  claim if succeeds and spare >= 0 { closes_by(lag, length(calls) * spare, lag_of(driver)) }

  claim if succeeds and spare >= 0 { is_part_of(strayed(old driver, length(calls), driver), lag) }

  spec var counted = 0
  for at, call in calls {
    invariant counted == length(calls[..at])
    invariant driver.trim_ppb() == trim and driver.slew_limit() == (old driver).slew_limit()
    invariant if spare >= 0 { closes_by(lag, counted * spare, lag_of(driver)) }

    invariant if spare >= 0 {
      left = lag_of(driver)
      is_part_of(left, lag) and is_part_of(strayed(old driver, counted, driver), lag - left)
    }

    match call {
      :tick(elapsed) => {
        spec before = driver
        driver.tick(elapsed)
        prove strayed(old driver, counted + elapsed.micros(), driver)
          == strayed(old driver, counted, before) + strayed(before, elapsed.micros(), driver)
        prove if spare >= 0 { is_part_of(lag_of(driver), lag_of(before)) }

        spec counted += elapsed.micros()
      }
      :poll(reports) => _ = driver.poll(reports)
      :tell(shows) => driver.tell_hands(shows)
    }
  }
}

// Whatever the last majority said, from a poll with none until the next that has one, the clock
// stays within the coast limit of where its learned rate alone would take it.
pub fn outage_keeps_coast_limit(edit driver: Driver<5>, first_poll: [Span?; 5], calls: [Call]) {
  proved require lacks_majority(first_poll)
  proved require is_outage(calls)
  claim if succeeds and (old driver).trim_ppb().abs() <= (old driver).slew_limit() * 1000 {
    strayed(old driver, length(calls), driver).abs()
      <= (old driver).coast_limit().micros() * 1_000_000_000
  }

  _ = driver.poll(first_poll)
  coast_keeps_learned_rate(edit driver, calls)
}
