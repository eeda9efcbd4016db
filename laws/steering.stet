// The laws on where one poll can put the estimate.

part of proved

// Whatever state two clocks are in, and whichever prefers its first reference, they give the same
// span and verdicts. If they kept the same time they still do, unless that reference is accepted
// and only one of them prefers it.
pub fn preference_only_moves_estimate(
  edit driver: Driver<5>,
  edit other: Driver<5>,
  reports: [Span?; 5],
) -> (Agreement<5>, Agreement<5>) {
  claim result.0 == result.1
  claim if (old driver).keeps_same_time(old other)
      and (result.0.verdicts[0] is not :accepted
        or driver.has_preference() == other.has_preference()) {
    driver.keeps_same_time(other)
  }

  (driver.poll(reports), other.poll(reports))
}

// While fewer than half of the references lie, a majority never leaves the estimate earlier than
// all the honest reports, or later than them all, even if a liar is preferred.
pub fn liars_cannot_steer_far(
  edit driver: Driver<5>,
  reports: [Span?; 5],
  truth: Moment,
) -> Agreement<5> {
  proved require is_plausible(reports, truth)
  claim if result.span is not none {
    any report in reports {
      supports(report, truth)
        and report is some(honest)
        and honest.earliest.micros() * 1_000_000_000 <= driver.exact_estimate()
    }
  }

  claim if result.span is not none {
    any report in reports {
      supports(report, truth)
        and report is some(honest)
        and honest.latest.micros() * 1_000_000_000 >= driver.exact_estimate()
    }
  }

  agreement = driver.poll(reports)
  if agreement.span is some(span) {
    // The estimate is inside the span, and an honest report has the span's start.
    proof majority_has_honest(reports, span.earliest, truth)

    // Another, or the same one, has its end.
    proof majority_has_honest(reports, span.latest, truth)
  }

  agreement
}
