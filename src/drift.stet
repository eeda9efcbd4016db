// Learns how fast or slow the oscillator runs, from the corrections that the clock needs, so that
// it can coast well.

// A rate, in parts per million. Even at the largest, a clock that's slowed only stands still.
pub type Ppm = Int where 0 <= it <= 1_000_000

// A range of trims, in parts per billion.
pub data Rates { low_ppb: Int, high_ppb: Int } where low_ppb <= high_ppb

// A correction is spread over this long, so that one noisy poll can't upset the rate.
const settling_time = 1h

// It takes this many corrections to move the trim from 0 to its limit. After a long coast, a lie of
// seconds looks like drift, and one false majority mustn't spoil the next coast too.
const corrections_to_limit = 40

// The trim is kept in parts per 10^15, since frequent polls each teach less than a part per
// billion.
const trim_per_ppb = 1_000_000
const trim_per_ppm = 1000 * trim_per_ppb

// A correction may be for fresh drift, or for an old error that a wide span was hiding. Liars can
// choose which, so the trim stays within one poll's teaching of a rate that spans have confirmed.
pub type Drift {
  pub readonly limit: Ppm,
  pub readonly since_correction: Duration = 0s,
  pub readonly confirmed_ppb: Int = 0,
  trim: Int = 0,
}
  where -limit * trim_per_ppm <= trim <= limit * trim_per_ppm
    and since_correction >= 0s
    and -limit * 1000 <= confirmed_ppb <= limit * 1000
  claim 40 * (@trim - @confirmed_ppb * 1_000_000).abs() <= @limit * 1_000_000_000

// What a span shows about the confirmed rate.
pub type Finding = fits | too_slow | too_fast

// `limit` is the most that the oscillator may be off by.
pub fn Drift.new(limit: Ppm) -> Drift {
  claim result.limit == limit and result.exact_trim() == 0 and result.since_correction == 0s

  Drift { limit }
}

// The trim in parts per 10^15, before it's rounded toward 0.
pub spec fn Drift.exact_trim(self) -> Int { @trim }

// Returns what has to be added to the oscillator's rate, in parts per billion.
pub fn Drift.trim_ppb(self) -> Int {
  claim -1_000_000_000 <= result <= 1_000_000_000
  claim result == @exact_trim() / 1_000_000 and result.abs() <= @limit * 1000

  @trim / trim_per_ppb
}

pub fn Drift.advance(edit self, elapsed: Duration) {
  require elapsed >= 0s
  claim identical(self, Drift { ..old self, since_correction: old @since_correction + elapsed })

  @since_correction += elapsed
}

// Confirms the trim, if it's on the side of the confirmed rate that the finding points to.
pub fn Drift.confirm(edit self, finding: Finding) {
  @confirmed_ppb = match finding {
    :fits => @confirmed_ppb
    :too_slow => max(@confirmed_ppb, @trim_ppb())
    :too_fast => min(@confirmed_ppb, @trim_ppb())
  }
}

// Says that a correction of `femtos` femtoseconds taught no more than it should. The numbers are
// written out, so that a slip in a constant can't change this too.
pub spec fn learns_cautiously(before: Drift, femtos: Int, after: Drift) -> Bool {
  change = after.exact_trim() - before.exact_trim()
  micros = before.since_correction.micros()

  is_same_way = change == 0 or change.sign() == femtos.sign()
  is_small = 40 * change.abs() <= before.limit * 1_000_000_000
  could_be_drift = femtos.abs() <= 4 * before.limit * 1000 * micros

  // Had the trim been changed at the last correction, it would have made up no more than this one.
  overshoots = change.abs() * micros > femtos.abs() * 1_000_000

  is_same_way and is_small and (could_be_drift or change == 0) and not overshoots
}

// Learns from a poll that moved the estimate of the time by `femtos` femtoseconds.
pub fn Drift.learn(edit self, femtos: i128) {
  claim learns_cautiously(old self, femtos, self) and @limit == old @limit
  claim @since_correction == if femtos == 0 { old @since_correction } else { 0s }

  if femtos == 0 { return }

  // The oscillator and the trim may each be off by the limit, and a correction may be twice the
  // error that was seen. One that's larger means that the clock was set wrong, or was lied to.
  most = i128(@since_correction.micros()) * (4 * @limit * 1000)
  if -most <= femtos <= most {
    change = femtos * trim_per_ppb / (@since_correction + settling_time).micros()
    bound = @limit * trim_per_ppm
    largest_change = bound / corrections_to_limit
    confirmed = @confirmed_ppb * trim_per_ppb
    @trim = (@trim + Int(change.clamp(-largest_change, largest_change)))
      .clamp(confirmed - largest_change, confirmed + largest_change)
      .clamp(-bound, bound)
  }

  @since_correction = 0s
}
