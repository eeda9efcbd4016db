// A driver for a town-hall clock. It finds the time that most of its references agree on, runs the
// clock slightly fast or slow until it shows that time, and pulses the hands to show it in local
// time.
//
// The caller owns the oscillator and the references, and provides the port in motor.stet.

pub module

// `must not panic` would also bind the caller's motor, which isn't this package's business.
must only panic explicitly

import ./motor { Motor, Step }
import ./src/hands { Hands, confirmed_pulses, on_dial }
import ./src/learning/drift { Drift }
import ./src/learning/learner { learns_from, learns_soundly, only_ages }
import ./src/marzullo {
  encloses_majority, has_majority, is_fair, is_plausible, supports, trusts_honest,
}
import ./src/steering {
  SteeredClock, chases_estimate, closes_lag, cuts_lag, follows_span, is_within_limit,
  runs_at_learned_rate,
}
import ./src/units
import ./src/zone

pub type Span = marzullo.Span
pub type Verdict = marzullo.Verdict
pub type Agreement<n> = marzullo.Agreement<n>
pub type Ppm = units.Ppm
pub type CoastLimit = steering.CoastLimit
pub type TickError = steering.TickError
pub type Zone = zone.Zone
pub type StandardOffset = zone.StandardOffset
pub type SummerTime = zone.SummerTime
pub type Change = zone.Change
pub type Week = zone.Week
pub type Weekday = zone.Weekday
pub type SinceMidnight = zone.SinceMidnight

pub data Settings {
  // The most that the reported time may run faster or slower than the oscillator, counting both
  // the correction for drift and the closing of an error. The default is 3.6 seconds an hour. To
  // keep time at all, it has to be more than the oscillator's drift.
  slew_limit: Ppm = 1000,

  // The most that the oscillator is expected to drift. The driver learns no more than this.
  drift_limit: Ppm = 200,

  // How far one pulse moves the hands.
  step: Step = 1m,

  // The most of an error that's still closed after a poll with no majority. It bounds what one
  // false majority can cost in an outage. At 0, such a poll drops the whole correction.
  coast_limit: CoastLimit = 10s,

  // The local time that the hands show. The reported time is UTC, whatever this is.
  zone: Zone = Zone {},

  // Whether to steer by the first reference's report, within the accepted span, whenever a poll
  // accepts it. Turn it on if that reference is much finer than the rest, and seldom wrong.
  prefers_first: Bool = false,
}

// The driver of a clock that has n references. It holds no memory but its own few fields.
pub type Driver<n> { clock: SteeredClock, prefers_first: Bool, zone: Zone, hands: Hands }
  claim every pub method { @now() >= (old self).now() }

  // No call changes a setting.
  claim every pub method {
    @slew_limit() == (old self).slew_limit()
      and @drift_limit() == (old self).drift_limit()
      and @step() == (old self).step()
      and @coast_limit() == (old self).coast_limit()
      and identical(@zone, old @zone)
      and @prefers_first == old @prefers_first
  }

// Starts a clock at a time in UTC, and assumes that its hands are right for that. The reported time
// never jumps from there, so it should be roughly right.
pub fn Driver.new<n>(start: Moment, settings: Settings = Settings {}) -> Driver<n> {
  claim result.now() == start and result.slew_limit() == settings.slew_limit
  claim result.coast_limit() == settings.coast_limit
  claim result.prefers_first == settings.prefers_first
  claim result.hands.step == settings.step and identical(result.zone, settings.zone)
  claim result.hands_show().micros() == on_dial(result.local_micros(), settings.step)
  claim result.lag() == 0s and result.pulses_owed() == 0
  claim result.exact_time() == start.micros() * 1_000_000_000 and result.clock.exact_lag() == 0
  claim identical(result.clock.learner.drift, Drift.new(settings.drift_limit))

  Driver {
    clock: SteeredClock.new(start, settings.slew_limit, settings.drift_limit, settings.coast_limit),
    prefers_first: settings.prefers_first,
    zone: settings.zone,
    hands: Hands.new(settings.zone.local_time(start), settings.step),
  }
}

// Runs the clock on by what the oscillator has counted since the last tick, and sends the motor
// the pulses that are then due. If it fails, nothing has changed.
pub fn Driver.tick<n>(edit self, elapsed: Duration) fails TickError uses Motor {
  // It's only refused if it's negative or the end of time is near, and then it does nothing.
  claim if elapsed < 0s { fails }
  claim if elapsed >= 0s and (old self).now().micros() + 2 * elapsed.micros() < 1 << 59 { succeeds }
  claim if fails { identical(self, old self) and Motor.pulse never called }

  // The estimate runs at the learned rate, and the reported time chases it within the slew limit.
  claim if succeeds {
    runs_at_learned_rate(old @clock, elapsed, @clock)
      and chases_estimate(old @clock, elapsed, @clock)
      and closes_lag(old @clock, elapsed, @clock)
      and is_within_limit(@exact_time() - (old self).exact_time(), elapsed.micros(), @slew_limit())
  }

  // It learns nothing about the rate.
  claim if succeeds { only_ages(old @clock.learner, elapsed, @clock.learner) }

  // It sends the pulses that are owed at the new time, unless the motor stops them.
  claim @hands.position == (old @hands).position_after(confirmed_pulses())
  claim if succeeds {
    @pulses_owed() + confirmed_pulses() == (old @hands).owed(@local_time())
  }

  claim if succeeds {
    @pulses_owed() == 0 or last Motor.pulse returned :unconfirmed
  }

  // No pulse is sent that isn't owed, even one that goes unconfirmed.
  claim every Hands.catch_up(_, time) returned _ { time.micros() == @local_micros() }
  claim never uses Motor except [Hands.catch_up]

  // A jammed motor can't hold the tick up, and one that needs a rest gets it.
  claim terminates
  claim before Motor.pulse(_) { Motor.pulse never returned :unconfirmed }

  @clock.advance(elapsed)
  @hands.catch_up(@local_time())
}

// Steers by what the references say that the time was at the latest tick. Pass none for one that
// didn't answer. If there's no majority, the clock coasts: it keeps the rate that it has learned,
// and goes on closing no more than `coast_limit` of any error that it already knew of.
//
// Widen each report at both ends by the smallest unit of the oscillator's counter, as well as by
// any delay. Otherwise the counter's rounding is taken for drift.
pub fn Driver.poll<n>(edit self, reports: [Span?; n]) -> Agreement<n> {
  claim never allocates
  claim terminates

  // It never moves the reported time or the hands.
  claim @exact_time() == (old self).exact_time()
  claim identical(@hands, old @hands) and Motor.pulse never called

  // The span and the verdicts are a majority's, and so are right if most references are honest.
  claim encloses_majority(result.span, reports)
  claim every i in 0..n { is_fair(result.verdicts[i], reports[i], result.span) }
  claim every truth: Moment {
    if has_majority(reports, truth) { trusts_honest(result, reports, truth) }
  }

  // A majority steers the estimate, by the span or by a preferred report that it accepts.
  spec is_followed = (old @prefers_first) and n > 0 and result.verdicts[0] is :accepted
  claim if result.span is some(span) {
    (if is_followed { reports[0] } else { result.span }) is some(guide)
      and follows_span(old @clock, span, guide, @clock)
  }

  // If most are honest, that takes it no further from the true time, unless a liar was followed.
  claim every truth: Moment {
    if has_majority(reports, truth) and (not is_followed or supports(reports[0], truth)) {
      @clock.estimate_error(truth) <= (old @clock).estimate_error(truth)
    }
  }

  // A majority teaches the rate a little, and what it finds is right while liars are a minority.
  claim (@trim_ppb() - (old self).trim_ppb()).abs() * 40 <= @drift_limit() * 1000
  claim if result.span is not none {
    correction = @exact_estimate() - (old self).exact_estimate()
    learns_from(old @clock.learner, correction, @clock.learner) and every truth: Moment {
      if is_plausible(reports, truth) { learns_soundly(old @clock.learner, truth, @clock.learner) }
    }
  }

  // With no majority, it cuts the lag down to the coast limit, and changes nothing else.
  spec is_small = (old @clock).exact_lag().abs() <= (old @coast_limit()).micros() * 1_000_000_000
  claim if result.span is none { cuts_lag(old @clock, @clock) }
  claim if result.span is none and is_small { identical(self, old self) }

  agreement = marzullo.agree(reports)
  if agreement.span is some(span) {
    is_preferred = @prefers_first and agreement.verdicts.first() is some(:accepted)
    guide = if is_preferred and reports[0] is some(report) { report } else { span }
    @clock.steer(span, guide, marzullo.plausible_span(reports, span))
  } else {
    @clock.coast()
  }

  agreement
}

// Tells the driver what the hands really show, as a time past twelve. Whole turns and any part of a
// step are dropped, and any unconfirmed pulse is forgotten. The next tick acts on it.
//
// Hands that are turned without the motor have to be moved an even number of steps in all, or they
// end up a step slow. To cure that, turn them one more step, and tell the driver.
pub fn Driver.tell_hands<n>(edit self, shows: Duration) {
  claim @hands_show().micros() == on_dial(shows.micros(), @hands.step) and not @hands.is_in_doubt
  claim identical(@clock, old @clock) and Motor.pulse never called

  @hands = Hands.new(shows, @hands.step)
}

// Returns the reported time, which is UTC.
pub fn Driver.now<n>(self) -> Moment {
  claim result.micros() == @exact_time().floor_div(1_000_000_000)

  @clock.now()
}

// Returns what's added to the reported time to make local time, including any summer time.
pub fn Driver.offset<n>(self) -> Duration { @zone.offset_at(@now()) }

// Returns the error that's still to be closed. It's positive if the clock is slow.
pub fn Driver.lag<n>(self) -> Duration {
  claim @now().micros() + result.micros() == @exact_estimate().floor_div(1_000_000_000)

  @clock.lag()
}

// Returns what's added to the oscillator's rate to cancel its drift, in parts per billion.
pub fn Driver.trim_ppb<n>(self) -> Int {
  claim result == @clock.learner.drift.exact_trim() / 1_000_000
  claim result.abs() <= @clock.learner.drift.limit * 1000

  @clock.trim_ppb()
}

// Returns how many pulses are due but unconfirmed. After a tick, it's 0 unless the motor is in
// trouble.
pub fn Driver.pulses_owed<n>(self) -> Int {
  // After any unconfirmed pulse, the rest bring the hands round to be right, unless they're to
  // wait.
  spec ahead = @hands.ahead_of(@local_micros())
  claim (result - Int(@hands.is_in_doubt)) * @hands.step.micros()
    == if ahead <= 1h.micros() { 0 } else { 12h.micros() - ahead }

  claim 0 <= result * @hands.step.micros() <= 11h.micros()

  @hands.owed(@local_time())
}

// Returns what the hands show, going by the confirmed pulses, as a time past twelve.
pub fn Driver.hands_show<n>(self) -> Duration {
  claim result.micros() == @hands.position * @hands.step.micros() and 0s <= result < 12h

  @hands.shows()
}

// Returns how far ahead of the right step the hands are waiting, which is 0 if they aren't. It's
// counted from the step that any unconfirmed pulse leads to.
pub fn Driver.waiting_ahead<n>(self) -> Duration {
  spec ahead = @hands.ahead_of(@local_micros())
  claim result.micros() == if ahead <= 1h.micros() { ahead } else { 0 }

  @hands.waiting_ahead(@local_time())
}

// Returns the time that the hands should show, counted from the start of 1970.
fn Driver.local_time<n>(self) -> Duration { @zone.local_time(@now()) }

// The rest of this file is for claims, such as the laws that proved.stet lists, and is never built.

// The settings that the driver was started with.
pub spec fn Driver.slew_limit<n>(self) -> Ppm { @clock.slew_limit }
pub spec fn Driver.drift_limit<n>(self) -> Ppm { @clock.learner.drift.limit }
pub spec fn Driver.step<n>(self) -> Step { @hands.step }
pub spec fn Driver.coast_limit<n>(self) -> Duration { @clock.coast_limit }
pub spec fn Driver.has_preference<n>(self) -> Bool { @prefers_first }

// The reported time in femtoseconds since 1970, before it's rounded down to a Moment.
pub spec fn Driver.exact_time<n>(self) -> Int { @clock.exact_time() }

// The estimate of the true time, in femtoseconds since 1970.
pub spec fn Driver.exact_estimate<n>(self) -> Int { @clock.exact_estimate() }

// Says that two drivers are alike in all that keeps time: the reported time, the estimate, the
// limits and what they've learned. Their zones, hands and preferences may differ.
pub spec fn Driver.keeps_same_time<n>(self, other: Driver<n>) -> Bool {
  identical(@clock, other.clock)
}

// The last trim that the references bore out. src/learning/learner.stet explains this, and the
// terms in the next four.
pub spec fn Driver.confirmed_ppb<n>(self) -> Int { @clock.learner.drift.confirmed_ppb }

// The earliest and the latest that the true time can be if the confirmed rate is right, in
// femtoseconds since 1970.
pub spec fn Driver.exact_forecast<n>(self) -> (Int, Int) {
  (@clock.learner.forecast.earliest, @clock.learner.forecast.latest)
}

// What the oscillator has counted since the oldest poll that its rate is being measured from.
pub spec fn Driver.measured_micros<n>(self) -> Int { @clock.learner.baseline.age_micros() }

// Says that the measuring hasn't ruled out this trim, and that it leads from the polls that are
// being measured from to this true time. So an honest poll now couldn't rule it out either.
pub spec fn Driver.allows_trim<n>(self, trim_ppb: Int, truth: Moment) -> Bool {
  @clock.learner.baseline.allows(trim_ppb, truth)
}

// Says that this trim is among the likely rates, which the learned rate heads for.
pub spec fn Driver.finds_likely<n>(self, trim_ppb: Int) -> Bool {
  likely = @clock.learner.baseline.likely_rates()
  likely.low_ppb <= trim_ppb <= likely.high_ppb
}

// The time that the hands should show, in microseconds since the start of 1970 in local time.
pub spec fn Driver.local_micros<n>(self) -> Int { @now().micros() + @offset().micros() }

// The step that the motor last confirmed, or that the driver was told, counted from twelve.
pub spec fn Driver.last_confirmed_step<n>(self) -> Int { @hands.position }

// Says that a pulse went unconfirmed, so the hands may be a step further on than that.
pub spec fn Driver.is_in_doubt<n>(self) -> Bool { @hands.is_in_doubt }
