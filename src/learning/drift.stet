// Holds the trim, and moves it by the corrections that the clock needs and the rates that the
// references have measured.

import ../units { Ppm }
import ./forecast { Finding }
import ./limits { fastest_drift_ppb, largest_change_ppb }

// A range of trims, in parts per billion.
pub data Rates { low_ppb: Int, high_ppb: Int } where low_ppb <= high_ppb

// A correction is spread over this long, so that one noisy poll can't upset the rate.
const settling_time = 1h

// The trim is kept in parts per 10^15, since frequent polls each teach less than a part per
// billion.
const trim_per_ppb = 1_000_000
const trim_per_ppm = 1000 * trim_per_ppb

// A correction may be for fresh drift, or for an old error that a wide span was hiding. Liars can
// choose which, so the trim stays within one poll's teaching of a rate that spans have confirmed.
pub type Drift {
  pub readonly limit: Ppm,
  pub readonly since_correction: Duration = 0s,
  pub readonly confirmed_ppb: Int = 0,
  trim: Int = 0,
}
  where -limit * trim_per_ppm <= trim <= limit * trim_per_ppm
    and since_correction >= 0s
    and -limit * 1000 <= confirmed_ppb <= limit * 1000
  claim 40 * (@trim - @confirmed_ppb * 1_000_000).abs() <= @limit * 1_000_000_000

// `limit` is the most that the oscillator may be off by.
pub fn Drift.new(limit: Ppm) -> Drift {
  claim result.limit == limit and result.exact_trim() == 0 and result.since_correction == 0s

  Drift { limit }
}

// The trim in parts per 10^15, before it's rounded toward 0.
pub spec fn Drift.exact_trim(self) -> Int { @trim }

// Returns what has to be added to the oscillator's rate, in parts per billion.
pub fn Drift.trim_ppb(self) -> Int {
  claim -1_000_000_000 <= result <= 1_000_000_000
  claim result == @exact_trim() / 1_000_000 and result.abs() <= @limit * 1000

  @trim / trim_per_ppb
}

pub fn Drift.advance(edit self, elapsed: Duration) {
  require elapsed >= 0s
  claim identical(self, Drift { ..old self, since_correction: old @since_correction + elapsed })

  @since_correction += elapsed
}

// Confirms the trim, if it's on the side of the confirmed rate that the finding points to.
pub fn Drift.confirm(edit self, finding: Finding) {
  @confirmed_ppb = match finding {
    :fits => @confirmed_ppb
    :too_slow => max(@confirmed_ppb, @trim_ppb())
    :too_fast => min(@confirmed_ppb, @trim_ppb())
  }
}

// Says that a poll taught no more than its correction of `femtos` femtoseconds should, or than it
// takes to reach the likely rates. The numbers are written out, so that a slip in a constant can't
// change this too.
pub spec fn learns_cautiously(before: Drift, femtos: Int, likely: Rates, after: Drift) -> Bool {
  change = after.exact_trim() - before.exact_trim()
  micros = before.since_correction.micros()

  is_same_way = change == 0 or change.sign() == femtos.sign()
  is_small = 40 * change.abs() <= before.limit * 1_000_000_000
  could_be_drift = femtos.abs() <= 4 * before.limit * 1000 * micros

  // Had the trim been changed at the last correction, it would have made up no more than this one.
  overshoots = change.abs() * micros > femtos.abs() * 1_000_000

  nears_likely = before.exact_trim() < after.exact_trim() <= likely.low_ppb * 1_000_000
    or likely.high_ppb * 1_000_000 <= after.exact_trim() < before.exact_trim()

  is_small
    and (nears_likely or (is_same_way and (could_be_drift or change == 0) and not overshoots))
}

// Says that the trim is among the likely rates, or went as far toward them as its limits allow.
pub spec fn heads_for(before: Drift, likely: Rates, after: Drift) -> Bool {
  bound = before.limit * 1_000_000_000
  confirmed = after.confirmed_ppb * 1_000_000
  highest = min(min(before.exact_trim(), confirmed) + bound / 40, bound)
  lowest = max(max(before.exact_trim(), confirmed) - bound / 40, -bound)

  after.exact_trim() >= min(likely.low_ppb * 1_000_000, highest)
    and after.exact_trim() <= max(likely.high_ppb * 1_000_000, lowest)
}

// Learns from a poll that moved the estimate of the time by `femtos` femtoseconds. Corrections may
// all be too large to use, or may cancel out, so they only choose among the `likely` rates.
pub fn Drift.learn(edit self, femtos: i128, likely: Rates) {
  claim learns_cautiously(old self, femtos, likely, self) and @limit == old @limit
  claim heads_for(old self, likely, self)
  claim @since_correction == if femtos == 0 { old @since_correction } else { 0s }

  wanted = (@trim + @taught_by(femtos)).clamp(
    i128(likely.low_ppb) * trim_per_ppb,
    i128(likely.high_ppb) * trim_per_ppb,
  )

  bound = @limit * trim_per_ppm
  largest_change = largest_change_ppb(@limit) * trim_per_ppb
  confirmed = @confirmed_ppb * trim_per_ppb
  @trim = Int(wanted.clamp(@trim - largest_change, @trim + largest_change))
    .clamp(confirmed - largest_change, confirmed + largest_change)
    .clamp(-bound, bound)

  if femtos != 0 { @since_correction = 0s }
}

// Returns the change in the trim that a correction calls for, which is 0 if drift can't explain it.
fn Drift.taught_by(self, femtos: i128) -> i128 {
  most = i128(@since_correction.micros()) * fastest_drift_ppb(@limit)
  if not (-most <= femtos <= most) { return 0 }

  femtos * trim_per_ppb / (@since_correction + settling_time).micros()
}
