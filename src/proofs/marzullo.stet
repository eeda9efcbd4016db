// The terms and the lemmas that the sweep's proof uses.

part of marzullo

spec fn votes(reports: [Span?], moment: Moment) -> Int {
  reports.count(report => supports(report, moment))
}

// Each reference supports a moment, misses it or is silent.
proof fn each_is_counted_once(reports: [Span?]) {
  claim every moment: Moment {
    votes(reports, moment)
        + reports.count(report => report is not none and not supports(report, moment))
        + reports.count(report => report is none)
      == reports.size
  }

  if reports.size > 0 { each_is_counted_once(reports[..reports.size - 1]) }
}

// A majority outnumbers the liars, so it includes an honest reference.
pub proof fn majority_has_honest(reports: [Span?], moment: Moment, truth: Moment) {
  require has_majority(reports, moment), is_plausible(reports, truth)
  claim any report in reports { supports(report, moment) and supports(report, truth) }
}

spec fn is_rising(moments: [Moment]) -> Bool {
  every i in 0..moments.size {
    every j in i..moments.size { moments[i] <= moments[j] }
  }
}

spec fn count_through(moments: [Moment], t: Moment) -> Int { moments.count(moment => moment <= t) }
spec fn count_before(moments: [Moment], t: Moment) -> Int { moments.count(moment => moment < t) }

// The number of spans that have started by t, and didn't end before it.
spec fn open_at(starts: [Moment], ends: [Moment], t: Moment) -> Int {
  count_through(starts, t) - count_before(ends, t)
}

// In a sorted list, the moments that are counted come first.
proof fn counts_are_positions(moments: [Moment], t: Moment) {
  require is_rising(moments)
  claim every i in 0..moments.size { (moments[i] <= t) == (i < count_through(moments, t)) }
  claim every i in 0..moments.size { (moments[i] < t) == (i < count_before(moments, t)) }

  if moments.size > 0 { counts_are_positions(moments[..moments.size - 1], t) }
}
