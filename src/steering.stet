// Turns an oscillator's ticks into a time that never jumps. It keeps two times: an estimate of the
// true time, which a poll may move at once, and the reported time, which chases the estimate at a
// limited rate.

import ./learning/learner { Learner, checks_forecast, learns_from, learns_soundly, only_ages }
import ./marzullo { Span }
import ./units { Femtos, Ppm, femtos_per_micro, last_femto, to_femtos, to_moment }

// The most of an error that a coasting clock goes on to close.
pub type CoastLimit = Duration where it >= 0s

pub type TickError = negative | end_of_time

TickError is Shown {
  fn text(self) -> Text {
    match self {
      :negative => "the oscillator can't count a negative time"
      :end_of_time => "the clock would run past the last time that a Moment can hold"
    }
  }
}

pub type SteeredClock {
  pub readonly slew_limit: Ppm,
  pub readonly coast_limit: CoastLimit,
  pub readonly learner: Learner,
  reported: Femtos,
  estimate: Femtos,
}

pub fn SteeredClock.new(
  start: Moment,
  slew_limit: Ppm,
  drift_limit: Ppm,
  coast_limit: CoastLimit,
) -> SteeredClock {
  claim result.now() == start and result.slew_limit == slew_limit

  femtos = to_femtos(start)
  SteeredClock {
    slew_limit,
    coast_limit,
    learner: Learner.new(drift_limit),
    reported: femtos,
    estimate: femtos,
  }
}

pub fn SteeredClock.now(self) -> Moment {
  claim result.micros() * 1_000_000_000 <= @exact_time() < (result.micros() + 1) * 1_000_000_000

  to_moment(@reported)
}

// The reported time in femtoseconds, before it's rounded down to a Moment.
pub spec fn SteeredClock.exact_time(self) -> Int { @reported }

// The estimate of the true time, in femtoseconds.
pub spec fn SteeredClock.exact_estimate(self) -> Int { @estimate }

// How far the estimate is from a moment, in femtoseconds.
pub spec fn SteeredClock.estimate_error(self, truth: Moment) -> Int {
  (@estimate - truth.micros() * 1_000_000_000).abs()
}

// Says that a clock which moved by `femtos` while its oscillator counted `micros` kept to a limit.
pub spec fn is_within_limit(femtos: Int, micros: Int, limit: Ppm) -> Bool {
  micros * (1_000_000 - limit) * 1000 <= femtos <= micros * (1_000_000 + limit) * 1000
}

// How far the reported time is behind the estimate, in femtoseconds.
pub spec fn SteeredClock.exact_lag(self) -> Int { @estimate - @reported }

// How fast the estimate runs, in femtoseconds for each microsecond that the oscillator counts.
pub spec fn SteeredClock.learned_rate(self) -> Int { 1_000_000_000 + @trim_ppb() }

// What's left of the slew limit for closing an error once the trim has had its share, in parts per
// billion. If it's negative, the reported time can't keep up with the estimate.
pub spec fn SteeredClock.spare_ppb(self) -> Int { @slew_limit * 1000 - @trim_ppb().abs() }

// Says that the estimate ran at the learned rate, or to the end of time.
pub spec fn runs_at_learned_rate(
  before: SteeredClock,
  elapsed: Duration,
  after: SteeredClock,
) -> Bool {
  after.estimate == min(before.estimate + elapsed.micros() * before.learned_rate(), last_femto)
}

// Says that the reported time was corrected toward the estimate and not past it, and that it either
// got there or used the whole of the limit.
pub spec fn chases_estimate(before: SteeredClock, elapsed: Duration, after: SteeredClock) -> Bool {
  micros = elapsed.micros()
  uncorrected = before.reported + micros * 1_000_000_000
  correction = after.reported - uncorrected
  needed = after.estimate - uncorrected

  min(needed, 0) <= correction <= max(needed, 0)
    and (correction == needed or correction.abs() == micros * before.slew_limit * 1000)
}

// Says what a tick did to the lag, if the slew limit has room for the trim. The lag closed as fast
// as the rest of the limit allows, and whatever the clock gained on the learned rate came out of
// it. So a clock that had none ran at exactly that rate.
pub spec fn closes_lag(before: SteeredClock, elapsed: Duration, after: SteeredClock) -> Bool {
  gained = after.reported - before.reported - elapsed.micros() * after.learned_rate()

  if before.spare_ppb() >= 0 {
    closes_by(before.exact_lag(), elapsed.micros() * before.spare_ppb(), after.exact_lag())
      and is_part_of(gained, before.exact_lag() - after.exact_lag())
      and if before.exact_lag() == 0 { gained == 0 }
  }
}

// Says that a lag didn't change sides, and shrank by at least `femtos` or else to nothing.
pub spec fn closes_by(before: Int, femtos: Int, after: Int) -> Bool {
  min(before + femtos, 0) <= after <= max(before - femtos, 0)
}

// Says that `part` is on the same side as `whole`, and no larger.
pub spec fn is_part_of(part: Int, whole: Int) -> Bool { min(whole, 0) <= part <= max(whole, 0) }

// Where steering by a guide alone takes an estimate, in femtoseconds. From outside, that's its
// mirror image in the near edge, or the middle if it would pass that.
spec fn aim(estimate: Int, guide: Span) -> Int {
  earliest = guide.earliest.micros() * 1_000_000_000
  latest = guide.latest.micros() * 1_000_000_000
  middle = (guide.earliest.micros() + guide.latest.micros()) * 500_000_000

  if estimate < earliest {
    min(2 * earliest - estimate, middle)
  } else if estimate > latest {
    max(2 * latest - estimate, middle)
  } else {
    estimate
  }
}

// Says that the estimate went as near to the guide's aim as the span allows. So it's now inside
// both, and didn't move if it already was.
pub spec fn follows_span(
  before: SteeredClock,
  span: Span,
  guide: Span,
  after: SteeredClock,
) -> Bool {
  earliest = max(span.earliest, guide.earliest).micros() * 1_000_000_000
  latest = min(span.latest, guide.latest).micros() * 1_000_000_000

  after.estimate == min(max(aim(before.estimate, guide), earliest), latest)
    and earliest <= after.estimate <= latest
    and if earliest <= before.estimate <= latest { after.estimate == before.estimate }
}

// Says that the lag is what it was or the coast limit, whichever is smaller, on the same side, and
// that only the estimate changed.
pub spec fn cuts_lag(before: SteeredClock, after: SteeredClock) -> Bool {
  lag = before.exact_lag()
  limit = before.coast_limit.micros() * 1_000_000_000

  after.exact_lag() == (if lag > limit { limit } else if lag < -limit { -limit } else { lag })
    and identical(after, SteeredClock { ..before, estimate: after.estimate })
}

// Returns how far the reported time is behind the estimate, which is negative if it's ahead.
pub fn SteeredClock.lag(self) -> Duration { to_moment(@estimate) - @now() }

pub fn SteeredClock.trim_ppb(self) -> Int { @learner.trim_ppb() }

// Runs the clock on by the time that the oscillator has counted.
pub fn SteeredClock.advance(edit self, elapsed: Duration) fails TickError {
  claim never allocates
  claim @now() >= (old self).now() and @slew_limit == old @slew_limit
  claim if succeeds {
    is_within_limit(@exact_time() - (old self).exact_time(), elapsed.micros(), @slew_limit)
  } else {
    identical(self, old self)
  }

  claim if succeeds {
    runs_at_learned_rate(old self, elapsed, self) and chases_estimate(old self, elapsed, self)
  }

  claim if succeeds { only_ages(old @learner, elapsed, @learner) }

  // A tick is only refused if it's negative, or could reach the end of time at double speed.
  claim if elapsed < 0s { fails }
  claim if elapsed >= 0s and (old self).now().micros() + 2 * elapsed.micros() < 1 << 59 { succeeds }

  if elapsed < 0s { fail :negative }

  micros = i128(elapsed.micros())
  uncorrected = @reported + micros * femtos_per_micro
  allowance = micros * (@slew_limit * 1000)
  estimate = @estimate + micros * (femtos_per_micro + @trim_ppb())
  reported = estimate.clamp(uncorrected - allowance, uncorrected + allowance)
  if reported > last_femto { fail :end_of_time }

  @reported = reported
  @learner.advance(elapsed)

  // A lying majority can put the estimate at the end of time, and that mustn't stop the clock.
  @estimate = min(estimate, last_femto)
}

// Steers by `guide`, which is the span that a majority agreed on or a report that overlaps it, and
// ends up inside that span either way. The reported time only responds in later ticks. The rate is
// learned from `plausible`, which has the true time while fewer than half of the references lie.
pub fn SteeredClock.steer(edit self, span: Span, guide: Span, plausible: Span) {
  require span.overlaps(guide)
  claim @exact_time() == (old self).exact_time() and @slew_limit == old @slew_limit
  claim follows_span(old self, span, guide, self)

  // Wherever in the span the true time is, the estimate ends up within the span's width of it. If
  // it's in the guide too, the estimate ends up no further from it than it was.
  claim every truth: Moment {
    if span.earliest <= truth <= span.latest {
      @estimate_error(truth) <= (span.latest - span.earliest).micros() * 1_000_000_000
        and if guide.earliest <= truth <= guide.latest {
          @estimate_error(truth) <= (old self).estimate_error(truth)
        }
    }
  }

  claim learns_from(old @learner, @estimate - old @estimate, @learner)
  claim checks_forecast(old @learner, plausible, @learner)
  claim every truth: Moment {
    if plausible.has(truth) { learns_soundly(old @learner, truth, @learner) }
  }

  // A guide may be one liar's report, and reach far beyond what the honest references allow.
  estimate = corrected(@estimate, to_femtos(guide.earliest), to_femtos(guide.latest))
    .clamp(to_femtos(span.earliest), to_femtos(span.latest))
  @learner.learn(plausible, estimate - @estimate)
  @estimate = estimate
}

// Forgets any error beyond the coast limit. The majority that reported it may have lied, and now
// there's none to say so.
pub fn SteeredClock.coast(edit self) {
  claim cuts_lag(old self, self)

  limit = i128(@coast_limit.micros()) * femtos_per_micro
  @estimate = @estimate.clamp(@reported - limit, @reported + limit)
}

// Moves an estimate that's outside a span toward the span's middle. The true time may be at the
// near edge, so it goes no further inside than it was outside. That way it never gets worse.
fn corrected(estimate: Femtos, earliest: Femtos, latest: Femtos) -> Femtos {
  require earliest <= latest

  half_width = (latest - earliest) / 2
  if estimate < earliest { return earliest + min(earliest - estimate, half_width) }
  if estimate > latest { return latest - min(estimate - latest, half_width) }
  estimate
}
