// Finds the time that most references agree on, by Marzullo's algorithm.

part proofs/marzullo

// The moments from `earliest` to `latest`, including both. A broken reference may report its ends
// the wrong way round, and such a span is empty.
pub data Span { earliest: Moment, latest: Moment }

// Returns the span that a reference means by "it's `time`, give or take `error`".
pub fn Span.around(time: Moment, error: Duration) -> Span {
  claim if error >= 0s {
    every moment: Moment { supports(result, moment) == ((moment - time).abs() <= error) }
  }

  Span { earliest: time - error, latest: time + error }
}

pub fn Span.has(self, moment: Moment) -> Bool {
  claim result == supports(self, moment)

  @earliest <= moment <= @latest
}

// Says whether the two spans have a moment in common.
pub fn Span.overlaps(self, other: Span) -> Bool {
  max(@earliest, other.earliest) <= min(@latest, other.latest)
}

// Says whether a reference answered with a span that has this moment. For the true time, that's
// what it means to be honest.
pub spec fn supports(report: Span?, moment: Moment) -> Bool {
  report is some(span) and span.earliest <= moment <= span.latest
}

pub spec fn has_majority(reports: [Span?], moment: Moment) -> Bool {
  2 * reports.count(report => supports(report, moment)) > reports.size
}

// Says that fewer than half of the references would be lying if this were the true time. Silence
// isn't a lie.
pub spec fn is_plausible(reports: [Span?], moment: Moment) -> Bool {
  2 * reports.count(report => report is not none and not supports(report, moment)) < reports.size
}

// Says that the span has every moment with a majority, and that no smaller span would.
pub spec fn encloses_majority(span: Span?, reports: [Span?]) -> Bool {
  (every moment: Moment {
    if has_majority(reports, moment) { supports(span, moment) }
  })
    and if span is some(ends) {
      has_majority(reports, ends.earliest) and has_majority(reports, ends.latest)
    }
}

// Says that the span has every plausible moment, and that no smaller span would.
pub spec fn encloses_plausible(span: Span, reports: [Span?]) -> Bool {
  (every moment: Moment {
    if is_plausible(reports, moment) { supports(span, moment) }
  })
    and is_plausible(reports, span.earliest)
    and is_plausible(reports, span.latest)
}

// What a poll made of one reference.
pub type Verdict =
  | accepted   // Its report overlaps the agreed span.
  | rejected   // Its report misses the agreed span.
  | undecided  // It answered, but there was no majority to judge it by.
  | silent     // It didn't answer.

pub spec fn is_fair(verdict: Verdict, report: Span?, agreed: Span?) -> Bool {
  meets = any moment: Moment { supports(report, moment) and supports(agreed, moment) }
  match verdict {
    :accepted => meets
    :rejected => report is not none and agreed is not none and not meets
    :undecided => report is not none and agreed is none
    :silent => report is none
  }
}

// The outcome of polling n references. The span is none if no moment had a majority.
pub data Agreement<n> { span: Span?, verdicts: [Verdict; n] }

// Says that the agreed span has the true time, and that every honest reference was accepted.
pub spec fn trusts_honest<n>(agreement: Agreement<n>, reports: [Span?; n], truth: Moment) -> Bool {
  supports(agreement.span, truth) and every i in 0..n {
    if supports(reports[i], truth) { agreement.verdicts[i] is :accepted }
  }
}

// Finds the smallest span that encloses every moment that more than half of the references
// support, and judges each reference by it. Pass none for one that didn't answer, since it still
// counts toward the size of a majority.
pub fn agree<n>(reports: [Span?; n]) -> Agreement<n> {
  claim encloses_majority(result.span, reports)
  claim every i in 0..n { is_fair(result.verdicts[i], reports[i], result.span) }

  var starts = [Moment.epoch(); n], ends = [Moment.epoch(); n]
  span = supported_span(reports, n / 2 + 1, edit starts, edit ends)

  var verdicts = [Verdict.silent; n]
  for i, report in reports { verdicts[i] = judge(report, span) }

  Agreement { span, verdicts }
}

// Finds the smallest span that has the true time whenever fewer than half of the references lie.
// That's the agreed span if they all answered. If some are silent it may be wider, since a liar may
// then have completed the majority.
pub fn plausible_span<n>(reports: [Span?; n], agreed: Span) -> Span {
  proved require encloses_majority(agreed, reports)
  claim encloses_plausible(result, reports)

  var starts = [Moment.epoch(); n], ends = [Moment.epoch(); n]
  widen_for_silence(reports, agreed, edit starts, edit ends)
}

// This takes slices, so that it's proved for any number of references.
fn widen_for_silence(
  reports: [Span?],
  agreed: Span,
  edit starts: [Moment],
  edit ends: [Moment],
) -> Span {
  require starts.size == reports.size, ends.size == reports.size
  proved require encloses_majority(agreed, reports)
  claim encloses_plausible(result, reports)

  proof each_is_counted_once(reports)
  silent = reports.count(report => report is none)
  if silent == 0 { return agreed }

  // A silent reference might have supported any moment.
  quorum = reports.size / 2 + 1 - silent
  supported_span(reports, quorum, edit starts, edit ends) else panic("a majority is a quorum")
}

fn judge(report: Span?, agreed: Span?) -> Verdict {
  claim is_fair(result, report, agreed)

  reported = report else return :silent
  span = agreed else return :undecided
  if reported.overlaps(span) { :accepted } else { :rejected }
}

// Finds the smallest span that encloses every moment that `quorum` references support. `starts` and
// `ends` are room to work in, so that nothing is allocated.
fn supported_span(
  reports: [Span?],
  quorum: Size,
  edit starts: [Moment],
  edit ends: [Moment],
) -> Span? {
  require starts.size == reports.size, ends.size == reports.size, quorum > 0
  claim every moment: Moment {
    if votes(reports, moment) >= quorum { supports(result, moment) }
  }

  claim if result is some(span) {
    votes(reports, span.earliest) >= quorum and votes(reports, span.latest) >= quorum
  }

  // An empty span is left out, since its early end would cancel another reference's vote.
  var count = 0
  for i, report in reports {
    invariant count <= i and is_rising(starts[..count]) and is_rising(ends[..count])
    invariant every moment: Moment {
      open_at(starts[..count], ends[..count], moment)
        == reports[..i].count(each => supports(each, moment))
    }

    if report is some(span) and span.earliest <= span.latest {
      count += 1
      insert_in_order(edit starts[..count], span.earliest)
      insert_in_order(edit ends[..count], span.latest)
    }
  }

  sweep(starts[..count], ends[..count], quorum)
}

// Adds a moment to a sorted list whose last place is spare. For a handful of references, an
// insertion sort is the quickest.
fn insert_in_order(edit moments: [Moment], moment: Moment) {
  require moments.size > 0
  proved require is_rising(moments[..moments.size - 1])
  spec before = old moments[..moments.size - 1]
  claim is_rising(moments)
  claim every t: Moment {
    count_through(moments, t) == count_through(before, t) + Int(moment <= t)
  }

  claim every t: Moment {
    count_before(moments, t) == count_before(before, t) + Int(moment < t)
  }

  var at = moments.size - 1
  while at > 0 and moments[at - 1] > moment {
    moments[at] = moments[at - 1]
    at -= 1
  }

  moments[at] = moment
}

// Walks through the sorted endpoints in order of time, with `opened - closed` spans open at each
// point. Returns the span from the first moment at which `quorum` are open to the last.
fn sweep(starts: [Moment], ends: [Moment], quorum: Size) -> Span? {
  require starts.size == ends.size, quorum > 0
  proved require is_rising(starts), is_rising(ends)
  claim every t: Moment {
    if open_at(starts, ends, t) >= quorum { supports(result, t) }
  }

  claim if result is some(span) {
    open_at(starts, ends, span.earliest) >= quorum and open_at(starts, ends, span.latest) >= quorum
  }

  var found: Span? = none, opened = 0
  for closed, end in ends {
    // With j spans closed, a quorum is open from start number j + quorum - 1 until end number j.
    // What's been found covers each such stretch so far.
    invariant every j in 0..closed {
      if j + quorum <= starts.size and starts[j + quorum - 1] <= ends[j] {
        found is some(span) and span.earliest <= starts[j + quorum - 1] and ends[j] <= span.latest
      }
    }

    invariant if found is some(span) {
      open_at(starts, ends, span.earliest) >= quorum
        and open_at(starts, ends, span.latest) >= quorum
        and (closed + quorum > starts.size or span.earliest <= starts[closed + quorum - 1])
    }

    // A start goes before an end at the same moment, since spans that touch share that moment.
    while opened < starts.size and starts[opened] <= end {
      invariant opened == 0 or starts[opened - 1] <= end

      opened += 1
    }

    if opened - closed >= quorum {
      proof counts_are_positions(starts, starts[closed + quorum - 1])
      proof counts_are_positions(ends, starts[closed + quorum - 1])
      proof counts_are_positions(ends, end)
      earliest = found?.earliest else starts[closed + quorum - 1]
      found = Span { earliest, latest: end }
    }
  }

  prove every t: Moment {
    if open_at(starts, ends, t) >= quorum { supports(found, t) }
  } by {
    counts_are_positions(starts, t)
    counts_are_positions(ends, t)
    spec j = count_before(ends, t)
    prove if open_at(starts, ends, t) >= quorum { starts[j + quorum - 1] <= t <= ends[j] }
  }

  found
}
