const any_rate = Rates { low_ppb: -1_000_000, high_ppb: 1_000_000 }

// Teaches a Drift that the clock needed `correction` after running for `elapsed`.
fn Drift.correct(edit self, elapsed: Duration, correction: Duration, likely: Rates = any_rate) {
  @advance(elapsed)
  @learn(i128(correction.micros()) * 1_000_000_000, likely)
}

// The trim that one correction teaches, with a limit of 200 ppm.
fn taught(elapsed: Duration, correction: Duration) -> Int {
  var drift = Drift.new(200)
  drift.correct(elapsed, correction)
  drift.trim_ppb()
}

test "a correction is spread over the time since the last one, and an hour more" {
  way = each(-1, 1)
  expect taught(1h, way * 7200us) == way * 1000
  expect taught(3h, way * 7200us) == way * 500
}

test "one correction raises or lowers the rate by at most a fortieth of the limit" {
  way = each(-1, 1)
  expect taught(1h, way * 35_280us) == way * 4900
  expect taught(7h, way * 2s) == way * 5000
}

test "a correction of over four times what the limit allows teaches nothing" {
  way = each(-1, 1)
  expect taught(100s, way * 80ms) == way * 5000
  expect taught(100s, way * (80ms + 1us)) == 0
  expect taught(0s, way * 1us) == 0
}

test "a poll that corrects nothing leaves the time since the last correction running" {
  var drift = Drift.new(200)
  drift.correct(1h, 0s)
  drift.correct(2h, 7200us)
  expect drift.trim_ppb() == 500
}

test "a correction that teaches nothing still starts the time again" {
  var drift = Drift.new(200)
  drift.correct(1h, 1m)
  drift.correct(1s, 1s)
  expect drift.trim_ppb() == 0
}

test "the trim goes no further until a finding bears it out, and then it can't go far back" {
  (way, ahead, back) =
    each((1, Finding.too_slow, Finding.too_fast), (-1, Finding.too_fast, Finding.too_slow))
  var drift = Drift.new(200)
  for finding in [:fits, :fits, back] {
    drift.confirm(finding)
    drift.correct(1h, way * 1s)
    expect drift.trim_ppb() == way * 5000 and drift.confirmed_ppb == 0
  }

  drift.confirm(ahead)
  for _ in 0..3 { drift.correct(1h, way * 1s) }
  expect drift.trim_ppb() == way * 10_000
  for _ in 0..5 { drift.correct(1h, way * -1s) }
  expect drift.trim_ppb() == 0
}

test "forty corrections take the trim to either limit, and no more take it further" {
  (way, finding) = each((1, Finding.too_slow), (-1, Finding.too_fast))
  var drift = Drift.new(200)
  for count in 1..=50 {
    drift.confirm(finding)
    drift.correct(1h, way * 1s)
    expect drift.trim_ppb() == way * min(count, 40) * 5000
  }
}

test "the trim goes to the likely rates as they're borne out, whatever the corrections" {
  (way, finding) = each((1, Finding.too_slow), (-1, Finding.too_fast))
  correction = way * each(0s, -1s, -1h, 1h)
  likely = Rates { low_ppb: way * 13_000 - 1000, high_ppb: way * 13_000 + 1000 }
  var drift = Drift.new(200)
  for (found, trim) in [(Finding.fits, 5000), (:fits, 5000), (finding, 10_000), (finding, 12_000)] {
    drift.confirm(found)
    drift.correct(1h, correction, likely)
    expect drift.trim_ppb() == way * trim
  }
}
