// The laws on the learned rate.

part of proved

// A tick and the poll after it, with the time that it truly was then.
pub data Round { counted: Duration, truth: Moment, reports: [Span?; 5] }

// The trims that would cancel an oscillator's drift, as it wanders.
pub data Wander { low_ppb: Int, high_ppb: Int } where low_ppb <= high_ppb

// Says that the oscillator kept to this range, from a true time until the end of a round.
spec fn Wander.explains(self, from: Moment, round: Round) -> Bool {
  counted = round.counted.micros()
  gained = ((round.truth - from).micros() - counted) * 1_000_000_000
  counted * @low_ppb <= gained <= counted * @high_ppb
}

// How far a learned rate is outside this range.
spec fn Wander.miss(self, trim_ppb: Int) -> Int {
  max(max(@low_ppb - trim_ppb, trim_ppb - @high_ppb), 0)
}

// The true time after some rounds.
spec fn truth_after(true_start: Moment, rounds: [Round], count: Int) -> Moment {
  if 0 < count <= rounds.size { rounds[count - 1].truth } else { true_start }
}

// Says that the oscillator kept to its range in every round, and that fewer than half of the
// references lied in each poll that had a majority.
spec fn is_fair_run(true_start: Moment, wander: Wander, rounds: [Round]) -> Bool {
  every at, round in rounds {
    wander.explains(truth_after(true_start, rounds, at), round) and every moment: Moment {
      if has_majority(round.reports, moment) { is_plausible(round.reports, round.truth) }
    }
  }
}

// Says that the forecast only misses the true time on a side where the confirmed rate may be wrong.
spec fn has_sound_forecast(driver: Driver<5>, truth: Moment, wander: Wander) -> Bool {
  (earliest, latest) = driver.exact_forecast()
  femtos = truth.micros() * 1_000_000_000

  (femtos <= latest or driver.confirmed_ppb() < wander.high_ppb)
    and (femtos >= earliest or driver.confirmed_ppb() > wander.low_ppb)
}

// A minority can't teach the clock a wrong rate, and nor can a wrong start. So long as fewer than
// half of the references lie in each poll that has a majority, however many others are silent, the
// learned rate never gets further from the oscillator's than it has been, by more than a twentieth
// of the drift limit. Returns the rate before any one round, and at the end.
pub fn liars_cannot_teach_wrong_rate(
  start: Moment,
  true_start: Moment,
  settings: Settings,
  wander: Wander,
  rounds: [Round],
  marked_round: Size,
) -> (Int, Int) {
  proved require is_fair_run(true_start, wander, rounds)
  claim if succeeds {
    (earlier, last) = result
    wander.miss(last) <= wander.miss(earlier) + settings.drift_limit * 1000 / 20
  }

  var driver = Driver<5>.new(start, settings), earlier = driver.trim_ppb()
  for at, round in rounds {
    invariant driver.drift_limit() == settings.drift_limit
    invariant has_sound_forecast(driver, truth_after(true_start, rounds, at), wander)

    // So the confirmed rate only moves toward the oscillator's, and the trim stays close to it.
    invariant wander.miss(driver.confirmed_ppb())
      <= wander.miss(earlier) + settings.drift_limit * 1000 / 40

    if at == marked_round { earlier = driver.trim_ppb() }
    driver.tick(round.counted)

    // The forecast is still sound, so the poll can only confirm a rate on the oscillator's side.
    prove has_sound_forecast(driver, round.truth, wander)
    spec confirmed = driver.confirmed_ppb()
    _ = driver.poll(round.reports)
    prove wander.miss(driver.confirmed_ppb())
      <= max(wander.miss(confirmed), settings.drift_limit * 1000 / 40)
  }

  (earlier, driver.trim_ppb())
}

spec fn micros_in(rounds: [Round]) -> Int { rounds.sum(round => round.counted.micros()) }

// The rates that a clock heads for always include the one that cancels a steady drift, however it
// started and however rare the majorities, so long as fewer than half of the references lie in
// each.
pub fn right_rate_stays_likely(
  start: Moment,
  true_start: Moment,
  settings: Settings,
  right_ppb: Int,
  rounds: [Round],
) -> Driver<5> {
  spec steady = Wander { low_ppb: right_ppb, high_ppb: right_ppb }
  proved require right_ppb.abs() <= settings.drift_limit * 1000
  proved require is_fair_run(true_start, steady, rounds)

  // A Duration stops counting at some 36,000 years.
  proved require every count in 0..=rounds.size { micros_in(rounds[..count]) <= 1 << 60 }
  claim if succeeds { result.finds_likely(right_ppb) }

  var driver = Driver<5>.new(start, settings)
  for at, round in rounds {
    invariant driver.allows_trim(right_ppb, truth_after(true_start, rounds, at))
    invariant driver.measured_micros() <= micros_in(rounds[..at])

    prove micros_in(rounds[..at + 1]) == micros_in(rounds[..at]) + round.counted.micros() <= 1 << 60
    spec before = driver
    driver.tick(round.counted)
    prove driver.measured_micros() <= before.measured_micros() + round.counted.micros()
    prove driver.allows_trim(right_ppb, round.truth)
    _ = driver.poll(round.reports)
  }

  driver
}
