// Finds the time that most references agree on, by Marzullo's algorithm.

// The moments from `earliest` to `latest`, including both. A broken reference may report its ends
// the wrong way round, and such a span is empty.
pub data Span { earliest: Moment, latest: Moment }

// Returns the span that a reference means by "it's `time`, give or take `error`".
pub fn Span.around(time: Moment, error: Duration) -> Span {
  Span { earliest: time - error, latest: time + error }
}

pub fn Span.has(self, moment: Moment) -> Bool { @earliest <= moment <= @latest }

// Says whether the two spans have a moment in common.
pub fn Span.overlaps(self, other: Span) -> Bool {
  max(@earliest, other.earliest) <= min(@latest, other.latest)
}

// What a poll made of one reference.
pub type Verdict =
  | accepted   // Its report overlaps the agreed span.
  | rejected   // Its report misses the agreed span.
  | undecided  // It answered, but there was no majority to judge it by.
  | silent     // It didn't answer.

// The outcome of polling n references. The span is none if no moment had a majority.
pub data Agreement<n> { span: Span?, verdicts: [Verdict; n] }

// Finds the smallest span that encloses every moment that more than half of the references
// support, and judges each reference by it. Pass none for one that didn't answer, since it still
// counts toward the size of a majority.
pub fn agree<n>(reports: [Span?; n]) -> Agreement<n> {
  var starts = [Moment.epoch(); n], ends = [Moment.epoch(); n]
  span = majority_span(reports, edit starts, edit ends)

  var verdicts = [Verdict.silent; n]
  for i, report in reports { verdicts[i] = judge(report, span) }
  Agreement { span, verdicts }
}

fn judge(report: Span?, agreed: Span?) -> Verdict {
  reported = report else return :silent
  span = agreed else return :undecided
  if reported.overlaps(span) { :accepted } else { :rejected }
}

// `starts` and `ends` are room to work in, so that nothing is allocated.
fn majority_span(reports: [Span?], edit starts: [Moment], edit ends: [Moment]) -> Span? {
  require starts.size == reports.size, ends.size == reports.size

  // An empty span is left out, since its early end would cancel another reference's vote.
  var count = 0
  for report in reports {
    if report is some(span) and span.earliest <= span.latest {
      count += 1
      insert_in_order(edit starts[..count], span.earliest)
      insert_in_order(edit ends[..count], span.latest)
    }
  }

  sweep(starts[..count], ends[..count], reports.size / 2 + 1)
}

// Adds a moment to a sorted list whose last place is spare. For a handful of references, an
// insertion sort is the quickest.
fn insert_in_order(edit moments: [Moment], moment: Moment) {
  require moments.size > 0

  var at = moments.size - 1
  while at > 0 and moments[at - 1] > moment {
    moments[at] = moments[at - 1]
    at -= 1
  }

  moments[at] = moment
}

// Walks through the sorted endpoints in order of time, with `opened - closed` spans open at each
// point. Returns the span from the first moment at which `quorum` are open to the last.
fn sweep(starts: [Moment], ends: [Moment], quorum: Size) -> Span? {
  require starts.size == ends.size, quorum > 0

  var found: Span? = none, opened = 0
  for closed, end in ends {
    // A start goes before an end at the same moment, since spans that touch share that moment.
    while opened < starts.size and starts[opened] <= end { opened += 1 }

    if opened - closed >= quorum {
      earliest = found?.earliest else starts[closed + quorum - 1]
      found = Span { earliest, latest: end }
    }
  }

  found
}
