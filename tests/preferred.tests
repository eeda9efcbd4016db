// Checks how a clock steers when it prefers its first reference.

import ../motor { Motor }
import ../townclock { Driver, Settings, Span, Verdict, has_same_clock, without_preference }
import ./helpers { CountingMotor, forever, noon, preferring, says }
import ./trial { Trial }

with Motor = CountingMotor {}

// A report whose ends are counted from noon.
fn between(earliest: Duration, latest: Duration) -> Span? {
  Span { earliest: noon + earliest, latest: noon + latest }
}

const half_second = between(-500ms, 500ms)

// Returns a poll in which the other two references are honest to half a second.
fn beside_two_coarse(first: Span, truth: Moment) -> [Span?; 3] {
  [first, Span.around(truth, 500ms), Span.around(truth, 500ms)]
}

test "the clock steers by a preferred reference, though it's already inside the span" {
  var driver = Driver<3>.new(noon, preferring), plain = Driver<3>.new(noon)
  reports = [between(199ms, 201ms), half_second, half_second]
  agreement = driver.poll(reports)
  expect agreement.span == half_second and agreement.verdicts == [Verdict.accepted; 3]
  expect driver.now() == noon and driver.lag() == 200ms and driver.trim_ppb() == 0
  expect plain.poll(reports) == agreement and plain.lag() == 0s

  driver.tick(100s)
  expect driver.lag() == 100ms
  driver.tick(100s)
  expect driver.lag() == 0s and driver.now() == noon + 3m + 20.2s
}

test "the estimate goes no further inside the preferred report than it was outside" {
  (earliest, latest, lag) = each((-10ms, 30ms, 0s), (10ms, 50ms, 20ms), (-50ms, -10ms, -20ms))
  var driver = Driver<3>.new(noon, preferring)
  _ = driver.poll([between(earliest, latest), half_second, half_second])
  expect driver.lag() == lag
}

test "the clock steers by the span if the preferred reference is rejected or silent" {
  (first, verdict) = each<(Span?, Verdict)>(
    (between(1999ms, 2001ms), :rejected),
    (between(151ms, 149ms), :rejected),
    (none, :silent),
  )

  var driver = Driver<3>.new(noon, preferring)
  expect driver.poll([first, between(100ms, 300ms), between(100ms, 300ms)]).verdicts[0] == verdict
  expect driver.lag() == 200ms
}

test "the preferred reference is no majority by itself" {
  var driver = Driver<3>.new(noon, preferring)
  agreement = driver.poll([between(199ms, 201ms), none, none])
  expect agreement.span is none and agreement.verdicts == [Verdict.undecided, :silent, :silent]
  expect driver.lag() == 0s
}

test "the preferred reference's correction stands when it goes silent" {
  var driver = Driver<3>.new(noon, preferring)
  _ = driver.poll([between(199ms, 201ms), half_second, half_second])
  _ = driver.poll([none, half_second, half_second])
  expect driver.lag() == 200ms
}

test "a coast cuts the preferred reference's correction" {
  var driver = Driver<3>.new(noon, preferring)
  _ = driver.poll([between(59.999s, 60.001s), between(59s, 61s), between(59s, 61s)])
  expect driver.lag() == 60s
  _ = driver.poll([none, none, none])
  expect driver.lag() == 10s
}

test "a preferred liar can't take the estimate out of the span, or keep it out" {
  way = each(-1, 1)
  (start, near, far, lands) = each(
    (0s, 300ms, 600ms, 450ms),  // The report sticks out of the span, but the estimate doesn't.
    (0s, 400ms, 1h, 500ms),     // The report alone would take it to 800 ms.
    (0s, 500ms, 1h, 500ms),     // The report only touches the span.
    (1m, 400ms, 1h, 500ms),     // The report alone would leave it where it is.
    (2h, 400ms, 1h, 500ms),
  )

  var driver = Driver<3>.new(noon + way * start, preferring)
  lie = between(min(way * near, way * far), max(way * near, way * far))
  expect driver.poll([lie, half_second, half_second]).verdicts[0] is :accepted
  expect driver.now() + driver.lag() == noon + way * lands
}

test "a preferred liar is only held back by the coarsest honest reference" {
  (prefers_first, lag) = each((true, 1h), (false, 0s))
  var driver = Driver<3>.new(noon, Settings { prefers_first })
  agreement = driver.poll([between(1h - 1ms, 1h + 1ms), between(-1ms, 1ms), between(-1h, 1h)])
  expect agreement.span == between(-1ms, 1h) and agreement.verdicts == [Verdict.accepted; 3]
  expect driver.lag() == lag
}

test "while one reference is silent, two liars can get an honest one rejected, preferred or not" {
  var driver = Driver<5>.new(noon, each(Settings {}, preferring))
  lie = between(1s, 1s)
  agreement = driver.poll([between(-1ms, 1ms), between(-1s, 1s), lie, lie, none])
  expect agreement.span == lie and driver.lag() == 1s
  expect agreement.verdicts == [Verdict.rejected, :accepted, :accepted, :accepted, :silent]
}

test "a fine reference beside two coarse ones keeps the clock within 5 ms, if it's preferred" {
  prefers_first = each(true, false)
  var trial = Trial<3>.new(ppm: 50, settings: Settings { prefers_first })
  for _ in 0..1440 {
    _ = trial.run_round(truth => beside_two_coarse(Span.around(truth, 1ms), truth))
    if prefers_first { expect trial.time_error() <= 5ms }
  }

  if not prefers_first { expect trial.driver.now() - trial.truth > 490ms }
}

test "a preferred reference that reports all of time doesn't leave the clock to drift" {
  all_time = Span { earliest: Moment.epoch() - forever, latest: Moment.epoch() + forever }
  var trial = Trial<3>.new(ppm: 50, settings: preferring)
  for _ in 0..1440 {
    _ = trial.run_round(truth => [all_time, says(truth), says(truth)])
    expect (trial.estimate() - trial.truth).abs() <= 10ms
  }

  expect trial.rate_error_ppb() <= 100
}

test "a preferred reference teaches the rate, once the coarse ones have borne it out" {
  way = each(-1, 1)
  var trial = Trial<3>.new(ppm: way * 50, settings: preferring)
  for minute in 1..=7 * 1440 {
    _ = trial.run_round(truth => beside_two_coarse(Span.around(truth, 1ms), truth))
    expect trial.time_error() <= 5ms
    if minute == 5 * 60 { expect trial.driver.trim_ppb() == -way * 5000 }
  }

  expect trial.time_error() <= 1ms and trial.rate_error_ppb() <= 100
}

test "a preferred liar who creeps across the span can't teach a wrong rate" {
  way = each(-1, 1)
  var trial = Trial<3>.new(ppm: 0, settings: preferring)
  for minute in 0..1440 {
    // It gains 167 ppm, and each jump back is too large to unteach that.
    lie = way * (minute % 100 - 50) * 10ms
    _ = trial.run_round(truth => beside_two_coarse(Span.around(truth + lie, 0s), truth))
    expect trial.estimate() == trial.truth + lie and trial.rate_error_ppb() <= 10_000
  }
}

test "a preferred liar who jumps back and forth can't stop the rate from being learned" {
  var trial = Trial<3>.new(ppm: 50, settings: preferring)
  for minute in 0..7 * 1440 {
    lie = minute % 2 * 100ms
    _ = trial.run_round(truth => beside_two_coarse(Span.around(truth + lie, 1ms), truth))
  }

  expect trial.rate_error_ppb() <= 10_000
}

type Digit = Int where -9 <= it <= 9

// The rule for one poll, in whole milliseconds from noon. It walks the estimate a step at a time.
fn model_estimate(start: Int, steers_by: Span, span: Span) -> Int {
  middle = (steers_by.earliest + (steers_by.latest - steers_by.earliest) / 2 - noon).ms()
  way = (middle - start).sign()

  var at = start, outside = 0
  while not steers_by.has(noon + at * 1ms) {
    at += way
    outside += 1
  }

  for _ in 0..outside {
    if at != middle { at += way }
  }

  while noon + at * 1ms < span.earliest { at += 1 }
  while noon + at * 1ms > span.latest { at -= 1 }
  at
}

// The ends are few and close together, so reports often touch, tie or are the wrong way round.
test "polls follow the model, and the switch never changes a span or a verdict" (
  polls: List<[(Digit, Digit)?; 3]>,
) {
  var driver = Driver<3>.new(noon, preferring)
  for ends in polls {
    var reports: [Span?; 3] = [none; 3]
    for i in 0..3 {
      if ends[i] is some((from, to)) { reports[i] = between((from - 4) * 2ms, (to + 4) * 2ms) }
    }

    var plain = without_preference(driver)
    start = driver.lag().ms()
    agreement = driver.poll(reports)
    expect plain.poll(reports) == agreement

    if agreement.span is some(span) {
      expect plain.lag() == model_estimate(start, span, span) * 1ms
      if agreement.verdicts[0] is :accepted and reports[0] is some(report) {
        expect driver.lag() == model_estimate(start, report, span) * 1ms
      }
    }

    if agreement.verdicts[0] is not :accepted { expect has_same_clock(driver, plain) }
  }
}
