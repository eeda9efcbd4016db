// Learns the trim, which is what's added to the oscillator's rate to cancel its drift, so that the
// clock can coast well. The rest of the package uses a Learner, which has three parts:
//
// - The Baseline measures the oscillator against the references. That gives the *likely rates*, a
//   range that says where the trim should go. It narrows, and starts afresh when no rate fits.
// - The Forecast tests the *confirmed rate*, a single earlier trim that says how far the trim may
//   go. It only moves up to the trim when a poll shows it to be wrong on that side, whichever
//   minority lied, so liars can't lead it astray.
// - The Drift holds the trim and the confirmed rate. Each poll moves the trim toward the likely
//   rates, and within them by the clock's corrections, but never far from the confirmed rate.
//
// So the likely rates see that the trim is learned, and the confirmed rate that it's never far
// wrong.

import ../marzullo { Span }
import ../units { Ppm, last_femto }
import ./baseline { Baseline, ages_by }
import ./drift { Drift, heads_for, learns_cautiously }
import ./forecast { Forecast }

pub type Learner {
  pub readonly baseline: Baseline,
  pub readonly forecast: Forecast,
  pub readonly drift: Drift,
}

pub fn Learner.new(drift_limit: Ppm) -> Learner {
  Learner {
    baseline: Baseline.new(drift_limit),
    forecast: Forecast.new(),
    drift: Drift.new(drift_limit),
  }
}

pub fn Learner.trim_ppb(self) -> Int { @drift.trim_ppb() }

// Lets the time go by that the oscillator has counted.
pub fn Learner.advance(edit self, elapsed: Duration) {
  require elapsed >= 0s
  claim only_ages(old self, elapsed, self)

  @baseline.advance(elapsed)
  @forecast.advance(elapsed, @drift.confirmed_ppb)
  @drift.advance(elapsed)
}

// Learns from a poll with a majority, which moved the estimate of the time by `correction`
// femtoseconds. A liar may have helped to choose that, so only `plausible`, which has the true time
// even then, can measure or confirm a rate.
pub fn Learner.learn(edit self, plausible: Span, correction: i128) {
  claim learns_from(old self, correction, self) and checks_forecast(old self, plausible, self)
  claim every truth: Moment {
    if plausible.has(truth) { learns_soundly(old self, truth, self) }
  }

  @baseline.observe(plausible)
  @drift.confirm(@forecast.check(plausible))
  @drift.learn(correction, @baseline.likely_rates())
}

// Says that time went by and nothing was learned.
pub spec fn only_ages(before: Learner, elapsed: Duration, after: Learner) -> Bool {
  after.drift.exact_trim() == before.drift.exact_trim()
    and after.drift.confirmed_ppb == before.drift.confirmed_ppb
    and after.drift.limit == before.drift.limit
    and after.drift.since_correction == before.drift.since_correction + elapsed
    and runs_forecast(before, elapsed, after)
    and ages_by(before.baseline, elapsed, after.baseline)
}

// Says that the forecast ran at the confirmed rate, or to the end of time.
spec fn runs_forecast(before: Learner, elapsed: Duration, after: Learner) -> Bool {
  femtos = elapsed.micros() * (1_000_000_000 + before.drift.confirmed_ppb)

  after.forecast.earliest == min(before.forecast.earliest + femtos, last_femto)
    and after.forecast.latest == min(before.forecast.latest + femtos, last_femto)
}

// Says that the trim learned what it should from a poll that moved the estimate by `correction`
// femtoseconds, and no more.
pub spec fn learns_from(before: Learner, correction: Int, after: Learner) -> Bool {
  likely = after.baseline.likely_rates()

  learns_cautiously(before.drift, correction, likely, after.drift)
    and heads_for(before.drift, likely, after.drift)
    and after.drift.limit == before.drift.limit
    and after.drift.since_correction
      == if correction == 0 { before.drift.since_correction } else { 0s }
}

// Says that all that a poll found out about the rate is right, if this is the true time.
pub spec fn learns_soundly(before: Learner, truth: Moment, after: Learner) -> Bool {
  checks_forecast(before, Span { earliest: truth, latest: truth }, after)
    and measures_soundly(before, truth, after)
}

// Says that the confirmed rate only moved if the span missed the forecast on that side, and by at
// most a fortieth of the limit. Each end of the forecast is as it was, with the same rate, or else
// leaves out none of the span.
pub spec fn checks_forecast(before: Learner, span: Span, after: Learner) -> Bool {
  earliest = span.earliest.micros() * 1_000_000_000
  latest = span.latest.micros() * 1_000_000_000
  change = after.drift.confirmed_ppb - before.drift.confirmed_ppb

  40 * change.abs() <= before.drift.limit * 1000
    and (change <= 0 or earliest > before.forecast.latest)
    and (change >= 0 or latest < before.forecast.earliest)
    and (after.forecast.earliest <= earliest
      or (change == 0 and after.forecast.earliest == before.forecast.earliest))
    and (after.forecast.latest >= latest
      or (change == 0 and after.forecast.latest == before.forecast.latest))
}

// Says that no trim was ruled out that's right, if this is the true time.
spec fn measures_soundly(before: Learner, truth: Moment, after: Learner) -> Bool {
  every trim_ppb: Int {
    if before.baseline.allows(trim_ppb, truth) { after.baseline.allows(trim_ppb, truth) }
  }
}
