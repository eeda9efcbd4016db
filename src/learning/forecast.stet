// Puts the confirmed rate to the test, by predicting the true time from it.

import ../marzullo { Span }
import ../units { Femtos, femtos_per_micro, last_femto, to_femtos }

// Where the true time would be by now, going by the plausible spans so far, if the confirmed rate
// were right. While liars are a minority, such a span can only miss it if that rate is wrong.
pub type Forecast { pub readonly earliest: Femtos, pub readonly latest: Femtos }

// What a span shows about the confirmed rate.
pub type Finding = fits | too_slow | too_fast

// Returns a forecast that any span fits.
pub fn Forecast.new() -> Forecast { Forecast { earliest: -last_femto, latest: last_femto } }

pub fn Forecast.advance(edit self, elapsed: Duration, confirmed_ppb: Int) {
  require elapsed >= 0s and -1_000_000_000 <= confirmed_ppb <= 1_000_000_000

  femtos = i128(elapsed.micros()) * (femtos_per_micro + confirmed_ppb)
  @earliest = min(@earliest + femtos, last_femto)
  @latest = min(@latest + femtos, last_femto)
}

// Narrows the forecast to its overlap with a span, or starts again from a span that misses it.
pub fn Forecast.check(edit self, span: Span) -> Finding {
  (earliest, latest) = (to_femtos(span.earliest), to_femtos(span.latest))
  if earliest <= @latest and latest >= @earliest {
    self = Forecast { earliest: max(@earliest, earliest), latest: min(@latest, latest) }
    return :fits
  }

  finding: Finding = if earliest > @latest { :too_slow } else { :too_fast }
  self = Forecast { earliest, latest }
  finding
}
