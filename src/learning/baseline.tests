import ../../tests/helpers { noon }

// Each poll is when it comes by the oscillator, how far the references are ahead of that, and their
// error.
fn measure(polls: [(Duration, Duration, Duration)]) -> Baseline {
  var baseline = Baseline.new(200), counted = 0s
  for (at, ahead, error) in polls {
    baseline.advance(at - counted)
    baseline.observe(Span.around(noon + at + ahead, error))
    counted = at
  }

  baseline
}

fn ppm(low: Int, high: Int) -> Rates { Rates { low_ppb: low * 1000, high_ppb: high * 1000 } }

test "it takes two spans, and some time between them, to measure anything" {
  expect measure([(1h, 1s, 0s)]).rates == ppm(-800, 800)
  expect measure([(1h, 1s, 0s), (1h, each(1s, 2s), 0s)]).rates == ppm(-800, 800)
}

test "the rates are those that lead from the first span to each later one" {
  expect measure([(0s, 0s, 1ms), (1000s, 50ms, 1ms)]).rates == ppm(48, 52)
  expect measure([(0s, 0s, 1ms), (1000s, 50ms, 1ms), (2000s, 104ms, 1ms)]).rates == ppm(51, 52)
}

test "rates are rounded outward" {
  expect measure([(0s, 0s, 0s), (3s, 1us, 0s)]).rates == Rates { low_ppb: 333, high_ppb: 334 }
  expect measure([(0s, 0s, 0s), (3s, -1us, 0s)]).rates == Rates { low_ppb: -334, high_ppb: -333 }
}

test "when the drift changes, measuring begins again from the span before" {
  polls = [(0s, 0s, 1ms), (1000s, 50ms, 1ms), (2000s, 30ms, 1ms), (3000s, 10ms, 1ms)]
  expect measure(polls[..3]).rates == ppm(-22, -18)
  expect measure(polls).rates == ppm(-21, -19)
}

test "a jump of over four times what the limit allows measures nothing" {
  way = each(-1, 1)
  expect measure([(0s, 0s, 0s), (1000s, way * 800ms, 0s)]).rates == ppm(way * 800, way * 800)

  polls = [(0s, 0s, 0s), (1000s, way * 800_001us, 0s), (2000s, way * 800_001us, 0s)]
  expect measure(polls[..2]).rates == ppm(-800, 800)
  expect measure(polls).rates == ppm(0, 0)
}

test "a span that's under half as wide takes the first one's place" {
  (error, rates) = each((2ms, ppm(49, 51)), (1h, ppm(48, 52)))
  expect measure([(0s, 0s, error), (2000s, 100ms, 1ms), (3000s, 150ms, 1ms)]).rates == rates
}

test "the longest gap between spans decides the leeway" {
  (gap, leeway) = each((1m, 4918), (1h, 2500), (24h, 200))
  baseline = measure([(0s, 0s, 0s), (gap, 0s, 0s), (gap + 1s, 0s, 0s)])
  expect baseline.likely_rates() == Rates { low_ppb: -leeway, high_ppb: leeway }
}
