// Laws about a whole run of calls. This file is only here for its proofs, and users can't import
// it.

import ./motor { Motor, Outcome, Polarity, Step }
import ./src/hands { on_dial }
import ./src/marzullo { has_majority, is_plausible, majority_has_honest, supports }
import ./src/steering { closes_by, is_part_of }
import ./src/simulated/scripted_motor { ScriptedMotor }
import ./townclock { Agreement, Driver, Settings, Span, Zone }

// Each call that changes a driver.
pub type Call = tick(Duration) | poll([Span?; 5]) | tell(Duration)

// What the oscillator counts during some calls, in microseconds.
spec fn length(calls: [Call]) -> Int {
  calls.sum(call => if call is :tick(elapsed) { elapsed.micros() } else { 0 })
}

// Between any two readings, whatever the references said, the clock hasn't gone backwards, and it
// differs from the oscillator by no more than its limit and a microsecond of rounding. The result
// is what the oscillator counted, in microseconds.
pub fn time_keeps_its_limits(edit driver: Driver<5>, calls: [Call]) -> Int {
  claim driver.now() >= (old driver).now()
  claim if succeeds {
    correction = (driver.now() - (old driver).now()).micros() - result
    correction.abs() * 1_000_000 < result * (old driver).slew_limit() + 1_000_000
  }

  // No tick is dropped, and none is refused unless it's negative or the end of time is near.
  claim if succeeds { result == length(calls) }
  claim if fails {
    any at in 0..calls.size {
      calls[at] is :tick(elapsed)
        and (elapsed < 0s or (old driver).now().micros() + 2 * length(calls[..=at]) >= 1 << 59)
    }
  }

  var counted = 0
  for at, call in calls {
    invariant counted == length(calls[..at])
    invariant (driver.exact_time() - (old driver).exact_time() - counted * 1_000_000_000).abs()
      <= counted * driver.slew_limit() * 1000

    match call {
      :tick(elapsed) => {
        driver.tick(elapsed)
        counted += elapsed.micros()
      }
      :poll(reports) => _ = driver.poll(reports)
      :tell(shows) => driver.tell_hands(shows)
    }
  }

  counted
}

spec fn lacks_majority(reports: [Span?]) -> Bool {
  every moment: Moment { not has_majority(reports, moment) }
}

spec fn is_outage(calls: [Call]) -> Bool {
  every call in calls {
    if call is :poll(reports) { lacks_majority(reports) }
  }
}

// How far the reported time is behind the estimate, in femtoseconds.
spec fn lag_of(driver: Driver<5>) -> Int { driver.exact_estimate() - driver.exact_time() }

// How far a clock is from where its learned rate alone would have taken it, in femtoseconds.
spec fn strayed(before: Driver<5>, micros: Int, after: Driver<5>) -> Int {
  after.exact_time() - before.exact_time() - micros * (1_000_000_000 + before.trim_ppb())
}

// However long there's no majority, the learned rate stays as it was. If the limit leaves room for
// that rate, the error goes on shrinking, and the clock strays from that rate by no more than the
// error. So with none it runs at exactly that rate.
pub fn coast_keeps_learned_rate(edit driver: Driver<5>, calls: [Call]) {
  proved require is_outage(calls)
  spec trim = (old driver).trim_ppb()
  spec spare = (old driver).slew_limit() * 1000 - trim.abs()
  spec lag = lag_of(old driver)
  claim driver.trim_ppb() == trim
  claim if succeeds and spare >= 0 { closes_by(lag, length(calls) * spare, lag_of(driver)) }

  claim if succeeds and spare >= 0 { is_part_of(strayed(old driver, length(calls), driver), lag) }

  spec var counted = 0
  for at, call in calls {
    invariant counted == length(calls[..at])
    invariant driver.trim_ppb() == trim and driver.slew_limit() == (old driver).slew_limit()
    invariant if spare >= 0 { closes_by(lag, counted * spare, lag_of(driver)) }

    invariant if spare >= 0 {
      left = lag_of(driver)
      is_part_of(left, lag) and is_part_of(strayed(old driver, counted, driver), lag - left)
    }

    match call {
      :tick(elapsed) => {
        spec before = driver
        driver.tick(elapsed)
        prove strayed(old driver, counted + elapsed.micros(), driver)
          == strayed(old driver, counted, before) + strayed(before, elapsed.micros(), driver)
        prove if spare >= 0 { is_part_of(lag_of(driver), lag_of(before)) }

        spec counted += elapsed.micros()
      }
      :poll(reports) => _ = driver.poll(reports)
      :tell(shows) => driver.tell_hands(shows)
    }
  }
}

// Whatever the last majority said, from a poll with none until the next that has one, the clock
// stays within the coast limit of where its learned rate alone would take it.
pub fn outage_keeps_coast_limit(edit driver: Driver<5>, first_poll: [Span?; 5], calls: [Call]) {
  proved require lacks_majority(first_poll)
  proved require is_outage(calls)
  claim if succeeds and (old driver).trim_ppb().abs() <= (old driver).slew_limit() * 1000 {
    strayed(old driver, length(calls), driver).abs()
      <= (old driver).coast_limit().micros() * 1_000_000_000
  }

  _ = driver.poll(first_poll)
  coast_keeps_learned_rate(edit driver, calls)
}

// Whatever state two clocks are in, and whichever prefers its first reference, they give the same
// span and verdicts. If they kept the same time they still do, unless that reference is accepted
// and only one of them prefers it.
pub fn preference_only_moves_estimate(
  edit driver: Driver<5>,
  edit other: Driver<5>,
  reports: [Span?; 5],
) -> (Agreement<5>, Agreement<5>) {
  claim result.0 == result.1
  claim if (old driver).keeps_same_time(old other)
      and (result.0.verdicts[0] is not :accepted
        or driver.has_preference() == other.has_preference()) {
    driver.keeps_same_time(other)
  }

  (driver.poll(reports), other.poll(reports))
}

// While fewer than half of the references lie, a majority never leaves the estimate earlier than
// all the honest reports, or later than them all, even if a liar is preferred.
pub fn liars_cannot_steer_far(
  edit driver: Driver<5>,
  reports: [Span?; 5],
  truth: Moment,
) -> Agreement<5> {
  proved require is_plausible(reports, truth)
  claim if result.span is not none {
    any report in reports {
      supports(report, truth)
        and report is some(honest)
        and honest.earliest.micros() * 1_000_000_000 <= driver.exact_estimate()
    }
  }

  claim if result.span is not none {
    any report in reports {
      supports(report, truth)
        and report is some(honest)
        and honest.latest.micros() * 1_000_000_000 >= driver.exact_estimate()
    }
  }

  agreement = driver.poll(reports)
  if agreement.span is some(span) {
    // The estimate is inside the span, and an honest report has the span's start.
    proof majority_has_honest(reports, span.earliest, truth)

    // Another, or the same one, has its end.
    proof majority_has_honest(reports, span.latest, truth)
  }

  agreement
}

// A tick and the poll after it, with the time that it truly was then.
pub data Round { counted: Duration, truth: Moment, reports: [Span?; 5] }

// The trims that would cancel an oscillator's drift, as it wanders.
pub data Wander { low_ppb: Int, high_ppb: Int } where low_ppb <= high_ppb

// Says that the oscillator kept to this range, from a true time until the end of a round.
spec fn Wander.explains(self, from: Moment, round: Round) -> Bool {
  counted = round.counted.micros()
  gained = ((round.truth - from).micros() - counted) * 1_000_000_000
  counted * @low_ppb <= gained <= counted * @high_ppb
}

// How far a learned rate is outside this range.
spec fn Wander.miss(self, trim_ppb: Int) -> Int {
  max(max(@low_ppb - trim_ppb, trim_ppb - @high_ppb), 0)
}

// The true time after some rounds.
spec fn truth_after(true_start: Moment, rounds: [Round], count: Int) -> Moment {
  if 0 < count <= rounds.size { rounds[count - 1].truth } else { true_start }
}

// Says that the oscillator kept to its range in every round, and that fewer than half of the
// references lied in each poll that had a majority.
spec fn is_fair_run(true_start: Moment, wander: Wander, rounds: [Round]) -> Bool {
  every at, round in rounds {
    wander.explains(truth_after(true_start, rounds, at), round) and every moment: Moment {
      if has_majority(round.reports, moment) { is_plausible(round.reports, round.truth) }
    }
  }
}

// Says that the forecast only misses the true time on a side where the confirmed rate may be wrong.
spec fn has_sound_forecast(driver: Driver<5>, truth: Moment, wander: Wander) -> Bool {
  (earliest, latest) = driver.exact_forecast()
  femtos = truth.micros() * 1_000_000_000

  (femtos <= latest or driver.confirmed_ppb() < wander.high_ppb)
    and (femtos >= earliest or driver.confirmed_ppb() > wander.low_ppb)
}

// A minority can't teach the clock a wrong rate, and nor can a wrong start. So long as fewer than
// half of the references lie in each poll that has a majority, however many others are silent, the
// learned rate never gets further from the oscillator's than it has been, by more than a twentieth
// of the drift limit. Returns the rate before any one round, and at the end.
pub fn liars_cannot_teach_wrong_rate(
  start: Moment,
  true_start: Moment,
  settings: Settings,
  wander: Wander,
  rounds: [Round],
  marked_round: Size,
) -> (Int, Int) {
  proved require is_fair_run(true_start, wander, rounds)
  claim if succeeds {
    (earlier, last) = result
    wander.miss(last) <= wander.miss(earlier) + settings.drift_limit * 1000 / 20
  }

  var driver = Driver<5>.new(start, settings), earlier = driver.trim_ppb()
  for at, round in rounds {
    invariant driver.drift_limit() == settings.drift_limit
    invariant has_sound_forecast(driver, truth_after(true_start, rounds, at), wander)

    // So the confirmed rate only moves toward the oscillator's, and the trim stays close to it.
    invariant wander.miss(driver.confirmed_ppb())
      <= wander.miss(earlier) + settings.drift_limit * 1000 / 40

    if at == marked_round { earlier = driver.trim_ppb() }
    driver.tick(round.counted)

    // The forecast is still sound, so the poll can only confirm a rate on the oscillator's side.
    prove has_sound_forecast(driver, round.truth, wander)
    spec confirmed = driver.confirmed_ppb()
    _ = driver.poll(round.reports)
    prove wander.miss(driver.confirmed_ppb())
      <= max(wander.miss(confirmed), settings.drift_limit * 1000 / 40)
  }

  (earlier, driver.trim_ppb())
}

spec fn micros_in(rounds: [Round]) -> Int { rounds.sum(round => round.counted.micros()) }

// The rates that a clock heads for always include the one that cancels a steady drift, however it
// started and however rare the majorities, so long as fewer than half of the references lie in
// each.
pub fn right_rate_stays_likely(
  start: Moment,
  true_start: Moment,
  settings: Settings,
  right_ppb: Int,
  rounds: [Round],
) -> Driver<5> {
  spec steady = Wander { low_ppb: right_ppb, high_ppb: right_ppb }
  proved require right_ppb.abs() <= settings.drift_limit * 1000
  proved require is_fair_run(true_start, steady, rounds)

  // A Duration stops counting at some 36,000 years.
  proved require every count in 0..=rounds.size { micros_in(rounds[..count]) <= 1 << 60 }
  claim if succeeds { result.finds_likely(right_ppb) }

  var driver = Driver<5>.new(start, settings)
  for at, round in rounds {
    invariant driver.allows_trim(right_ppb, truth_after(true_start, rounds, at))
    invariant driver.measured_micros() <= micros_in(rounds[..at])

    prove micros_in(rounds[..at + 1]) == micros_in(rounds[..at]) + round.counted.micros() <= 1 << 60
    spec before = driver
    driver.tick(round.counted)
    prove driver.measured_micros() <= before.measured_micros() + round.counted.micros()
    prove driver.allows_trim(right_ppb, round.truth)
    _ = driver.poll(round.reports)
  }

  driver
}

// Whichever pulses and confirmations are lost, the hands really show what the driver says, or the
// next step if a pulse is owed. If none is, they show local time, or are waiting for it at most an
// hour ahead.
//
// Here, to tell the driver is to move the hands anywhere, or leave them be, and say truly what they
// show. The motor turns with them, which is the same as moving them an even number of steps without
// it.
pub fn hands_show_local_time(
  start: Moment,
  settings: Settings,
  calls: [Call],
  edit motor: ScriptedMotor,
) -> Driver<5> {
  spec step = settings.step.micros()
  proved require motor.steps_per_turn * step == 12h.micros()
  proved require motor.position * step
    == on_dial(start.micros() + settings.zone.offset_at(start).micros(), settings.step)

  claim motor.position * step == result.hands_show().micros()
    or (result.pulses_owed() > 0
      and motor.position * step == (result.hands_show().micros() + step).floor_mod(12h.micros()))

  claim if result.pulses_owed() == 0 {
    ahead = (motor.position * step - on_dial(result.local_micros(), settings.step)).floor_mod(
      12h.micros()
    )
    ahead <= 1h.micros() and ahead == result.waiting_ahead().micros()
  }

  // Memory stays fixed, from the start and through every pulse. This can't be claimed of a tick
  // alone, since the caller's motor may allocate.
  claim never allocates

  var driver = Driver<5>.new(start, settings)
  for call in calls {
    invariant driver.step() == settings.step
    invariant knows_hands(driver, motor)

    match call {
      // The rule holds even if a tick is refused.
      :tick(elapsed) => _ = try_tick(edit driver, elapsed, edit motor)
      :poll(reports) => _ = driver.poll(reports)
      :tell(shows) => {
        motor.position = shows.micros().floor_mod(12h.micros()) / settings.step.micros()
        driver.tell_hands(shows)
      }
    }
  }

  driver
}

// Says that the hands are at the last confirmed step, or at the next if a pulse is in doubt.
spec fn knows_hands(driver: Driver<5>, motor: ScriptedMotor) -> Bool {
  confirmed = driver.last_confirmed_step()
  next = if confirmed + 1 == motor.steps_per_turn { 0 } else { confirmed + 1 }

  motor.steps_per_turn == 12 * (1h / driver.step())
    and (motor.position == confirmed or (driver.is_in_doubt() and motor.position == next))
}

// Returns false if the tick is refused.
fn try_tick(edit driver: Driver<5>, elapsed: Duration, edit motor: ScriptedMotor) -> Bool {
  claim if knows_hands(old driver, old motor) { knows_hands(driver, motor) }

  with Motor = edit motor {
    driver.tick(elapsed) catch _ { return false }
  }

  true
}

// Two clocks that differ only in their zones, their steps, their motors and what they're told of
// their hands accept the same ticks, give the same verdicts, and keep the same time and rate.
pub fn hands_never_affect_time(
  start: Moment,
  settings: Settings,
  other_zone: Zone,
  other_step: Step,
  calls: [Call],
  edit motor: ScriptedMotor,
  edit other_motor: ScriptedMotor,
) -> Bool {
  claim result

  var driver = Driver<5>.new(start, settings)
  var twin = Driver<5>.new(start, Settings { ..settings, zone: other_zone, step: other_step })
  for call in calls {
    invariant driver.keeps_same_time(twin)

    match call {
      :tick(elapsed) => {
        if try_tick(edit driver, elapsed, edit motor)
            != try_tick(edit twin, elapsed, edit other_motor) {
          return false
        }
      }
      :poll(reports) => if driver.poll(reports) != twin.poll(reports) { return false }
      :tell(shows) => driver.tell_hands(shows)
    }
  }

  driver.now() == twin.now() and driver.lag() == twin.lag() and driver.trim_ppb() == twin.trim_ppb()
}

// A motor that gives every pulse the same answer, and can't panic.
pub data SteadyMotor { outcome: Outcome }

SteadyMotor is Motor {
  fn pulse(self, _polarity: Polarity) -> Outcome { @outcome }
}

// No start, zone, tick, report or reading can crash a driver, whatever state it's in. This is
// generic so that the claims on `new` and `tick` are proved for more numbers of references than the
// laws above use.
pub fn no_call_panics<n>(
  edit driver: Driver<n>,
  start: Moment,
  settings: Settings,
  elapsed: Duration,
  reports: [Span?; n],
  shows: Duration,
  motor: SteadyMotor,
) {
  claim never panics

  _ = Driver<n>.new(start, settings)
  _ = (driver.now(), driver.lag(), driver.trim_ppb(), driver.pulses_owed())
  _ = (driver.offset(), driver.hands_show(), driver.waiting_ahead())
  _ = driver.poll(reports)
  with Motor = motor {
    driver.tick(elapsed) catch _ {}
  }

  driver.tell_hands(shows)
}
