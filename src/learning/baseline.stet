// Measures the oscillator against the references, over as long a time as one rate fits. It never
// looks at the clock's own time, so no wrong start, correction or coast can mislead it.

import ../marzullo { Span }
import ../units { Ppm }
import ./drift { Rates }
import ./limits { fastest_drift_ppb, largest_change_ppb }

const billion = 1_000_000_000

// A span that had the true time, and what the oscillator has counted since.
data Sighting { span: Span, age: Duration = 0s } where age >= 0s

// While the drift is steady, `rates` has the trim that cancels it, and closes in on that as the
// first sighting ages, wherever in the spans the true time falls.
pub type Baseline {
  drift_limit: Ppm,
  rates: Rates,
  first: Sighting? = none,
  latest: Sighting? = none,
  longest_gap: Duration = 0s,  // Between two sightings, since the measuring last began.
} where -4 * billion <= rates.low_ppb and rates.high_ppb <= 4 * billion and longest_gap >= 0s

// Says that at this trim, the sighting leads to the true time.
spec fn leads_to(sighting: Sighting?, trim_ppb: Int, truth: Moment) -> Bool {
  from = sighting else return true
  femtos = truth.micros() * 1_000_000_000 - from.age.micros() * (1_000_000_000 + trim_ppb)
  from.span.earliest.micros() * 1_000_000_000 <= femtos <= from.span.latest.micros() * 1_000_000_000
}

// Says that nothing that's been measured rules out this trim, given the true time.
pub spec fn Baseline.allows(self, trim_ppb: Int, truth: Moment) -> Bool {
  @rates.low_ppb <= trim_ppb <= @rates.high_ppb
    and leads_to(@first, trim_ppb, truth)
    and leads_to(@latest, trim_ppb, truth)
}

// The age of the oldest sighting.
pub spec fn Baseline.age_micros(self) -> Int {
  max(@first?.age else 0s, @latest?.age else 0s).micros()
}

spec fn aged(sighting: Sighting?, elapsed: Duration, after: Sighting?) -> Bool {
  from = sighting else return after is none
  after is some(to) and to.span == from.span and to.age == from.age + elapsed
}

// Says that the sightings got older, and the rates stayed as they were.
pub spec fn ages_by(before: Baseline, elapsed: Duration, after: Baseline) -> Bool {
  after.rates == before.rates
    and aged(before.first, elapsed, after.first)
    and aged(before.latest, elapsed, after.latest)
}

pub fn Baseline.new(drift_limit: Ppm) -> Baseline {
  most = fastest_drift_ppb(drift_limit)
  Baseline { drift_limit, rates: Rates { low_ppb: -most, high_ppb: most } }
}

// Returns the trims that may be right by now. What was measured is an average, so this leaves
// frequent polls one poll's largest change in which to follow the oscillator as it wanders. Rare
// ones get far less, or a coast could drift by more than it's allowed to close.
pub fn Baseline.likely_rates(self) -> Rates {
  leeway = largest_change_ppb(@drift_limit) * 1h.micros() / (1h + @longest_gap).micros()
  Rates { low_ppb: @rates.low_ppb - leeway, high_ppb: @rates.high_ppb + leeway }
}

pub fn Baseline.advance(edit self, elapsed: Duration) {
  require elapsed >= 0s
  claim ages_by(old self, elapsed, self)

  if edit @first is some(sighting) { sighting.age += elapsed }
  if edit @latest is some(sighting) { sighting.age += elapsed }
}

// Narrows the rates by a span that has the true time now.
pub fn Baseline.observe(edit self, span: Span) {
  claim every trim_ppb: Int {
    every truth: Moment {
      if (old self).allows(trim_ppb, truth) and span.has(truth) { @allows(trim_ppb, truth) }
    }
  }

  gap = @latest?.age else 0s
  fresh = Baseline.new(@drift_limit)
  if narrowed(@rates, @first, span) is some(rates) {
    @rates = rates
    @longest_gap = max(@longest_gap, gap)
  } else if narrowed(fresh.rates, @latest, span) is some(rates) {
    // The drift has changed, so only the latest gap says what it is.
    self = Baseline { ..fresh, rates, first: @latest, longest_gap: gap }
  } else {
    self = fresh
  }

  @latest = Sighting { span }

  // A vague first span would blur all that's measured from it, but to replace it is to give up its
  // age, which is what narrows the rates. So it only gives way to one that's under half as wide, or
  // reports that sharpened a little at each poll would keep it young.
  keeps_first = @first is some(first) and width(first.span) <= 2 * width(span)
  if not keeps_first { @first = @latest }
}

// Returns those of the rates that lead from some moment of a sighting to some moment of a span,
// rounded outward, or none if there are none.
fn narrowed(rates: Rates, sighting: Sighting?, span: Span) -> Rates? {
  claim every trim_ppb in rates.low_ppb..=rates.high_ppb {
    every truth: Moment {
      if leads_to(sighting, trim_ppb, truth) and span.has(truth) {
        result is some(left) and left.low_ppb <= trim_ppb <= left.high_ppb
      }
    }
  }

  from = sighting else return rates
  counted = i128(from.age.micros())
  if counted == 0 { return rates }

  least_gain = i128(span.earliest.micros() - from.span.latest.micros()) - counted
  most_gain = i128(span.latest.micros() - from.span.earliest.micros()) - counted
  low = max((least_gain * billion).floor_div(counted), i128(rates.low_ppb))
  high = min((most_gain * billion + counted - 1).floor_div(counted), i128(rates.high_ppb))
  if low > high { return none }
  Rates { low_ppb: Int(low), high_ppb: Int(high) }
}

// In microseconds.
fn width(span: Span) -> Int { span.latest.micros() - span.earliest.micros() }
