import random
import ../tests/helpers { forever }

fn at(second: Int) -> Moment { Moment.from_seconds(second) }
fn span(from: Int, to: Int) -> Span? { Span { earliest: at(from), latest: at(to) } }

test "a liar is outvoted and rejected" {
  agreement = agree([span(8, 12), span(11, 13), span(10, 12), span(50, 51), none])
  expect agreement.span == span(11, 12)
  expect agreement.verdicts == [Verdict.accepted, :accepted, :accepted, :rejected, :silent]
}

test "the span covers every majority, and not just the largest" {
  // All three support 4 to 5, but if the last is lying, the true time may be anywhere in 2 to 8.
  expect agree([span(0, 8), span(2, 10), span(4, 5)]).span == span(2, 8)
}

test "the span bridges a gap between two majorities, and a report in the gap is accepted" {
  agreement = agree([span(0, 9), span(0, 9), span(1, 2), span(7, 8), none])
  expect agreement.span == span(1, 8)
  expect judge(span(4, 5), agreement.span) == :accepted
}

test "spans that only touch agree on that moment" {
  expect agree([span(0, 5), span(5, 9)]).span == span(5, 5)
}

test "half isn't a majority" {
  agreement = agree([span(0, 1), span(0, 1), span(5, 6), span(5, 6)])
  expect agreement.span is none
  expect agreement.verdicts == [Verdict.undecided; 4]
}

test "silence doesn't make a majority of those that are left" {
  expect agree([span(0, 1), span(0, 1), none, none, none]).span is none
}

test "silence widens the plausible span, but a lie doesn't" {
  (a, b, narrow, far, backwards) = (span(0, 8), span(2, 9), span(4, 5), span(50, 51), span(6, 3))
  agreed = Span { earliest: at(4), latest: at(5) }
  expect plausible_span([a, b, narrow, none, none], agreed) == span(0, 9)
  expect plausible_span([a, b, narrow, far, none], agreed) == span(2, 8)
  expect plausible_span([a, b, narrow, backwards, none], agreed) == span(2, 8)
  expect plausible_span([a, b, narrow, far, backwards], agreed) == agreed
}

test "a backwards span cancels nobody's vote, and is rejected" {
  agreement = agree([span(3, 6), span(4, 7), span(6, 3)])
  expect agreement.span == span(4, 6)
  expect agreement.verdicts[2] == :rejected
}

test "a negative error makes a backwards span, which supports nothing" {
  expect Span.around(at(5), -1s) == span(6, 4)
  expect agree([Span.around(at(5), -1s)]).span is none
}

test "a report may reach the ends of time" {
  always: Span? = Span.around(at(0), forever)
  expect agree([always, span(1, 2), none]).span == span(1, 2)
  expect agree([always]).span == always
}

// The plain version, from the spec's words. It asks about each second from 0 to `last` in turn.
fn plain_agreement<n>(reports: [Span?; n], last: Int) -> Agreement<n> {
  var supported = List<Int>()
  for second in 0..=last {
    if 2 * reports.count(report => includes(report, second)) > n { supported.push(second) }
  }

  var verdicts = [Verdict.silent; n]
  for i, report in reports {
    if report is not none {
      verdicts[i] = if supported.is_empty() { :undecided } else { :rejected }
    }
  }

  if supported.is_empty() { return Agreement { span: none, verdicts } }
  (from, to) = (supported[0], supported[supported.size - 1])
  for i, report in reports {
    for second in from..=to {
      if includes(report, second) { verdicts[i] = :accepted }
    }
  }

  Agreement { span: span(from, to), verdicts }
}

fn includes(report: Span?, second: Int) -> Bool {
  report is some(it) and it.earliest.seconds() <= second <= it.latest.seconds()
}

test "every poll of four references in a world of three seconds matches the plain version" {
  var choices: List<Span?> = [none]
  for from in 0..3 {
    for to in 0..3 { choices.push(span(from, to)) }
  }

  for a in choices {
    for b in choices {
      expect agree([a, b]) == plain_agreement([a, b], 2)
      for c in choices {
        expect agree([a, b, c]) == plain_agreement([a, b, c], 2)
        for d in choices {
          expect agree([a, b, c, d]) == plain_agreement([a, b, c, d], 2)
        }
      }
    }
  }
}

fn random_reports<n>(edit rng: random.Rng) -> [Span?; n] {
  var reports: [Span?; n] = [none; n]
  for edit report in reports {
    from = rng.below(12) + 2
    if rng.below(8) > 0 { report = span(from, from + rng.below(18) - 2) }
  }

  reports
}

test "larger polls match the plain version" (seed: u32) {
  var rng = random.new(seed)
  seven = random_reports<7>(edit rng)
  expect agree(seven) == plain_agreement(seven, 30)
  forty = random_reports<40>(edit rng)
  expect agree(forty) == plain_agreement(forty, 30)
}
