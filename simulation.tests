import ./tests/helpers { noon }

test "the oscillator counts at the rate that it drifts, even in short ticks" (seed: u32) {
  var town = Town<1>.new(noon, seed), counted = 0s
  drift_ppm = town.oscillator.drift_ppm()
  for _ in 0..1000 { counted += town.wait(1ms) }
  expect (F64((counted - 1s).micros()) - drift_ppm).abs() < 1.1
}

test "an honest reference's report always has the true time" (seed: u32) {
  var town = Town<3>.new(noon, seed)
  for _ in 0..300 {
    _ = town.wait(1h)
    reports = town.reports()
    for i, report in reports {
      if town.references[i].behavior is :honest {
        expect report is some(span) and span.has(town.true_time)
      }
    }
  }
}

test "in a year, the references tell every kind of lie" {
  var town = Town<5>.new(noon, 1), lies = Set<Text>()
  for _ in 0..365 {
    _ = town.wait(24h)
    reports = town.reports()
    for i, report in reports {
      if report is some(span) and span.has(town.true_time) { continue }
      lies.add("{town.references[i].behavior}".cut('(').0)
    }
  }

  expect lies.size == 6
}

// The simulated years show little if the town is gentler than it says.
test "oscillators are cut up to 60 ppm fast or slow" {
  drifts = List.filled_by(100, seed => Town<1>.new(noon, seed).oscillator.drift_ppm())
  expect drifts.all(ppm => ppm.abs() <= 60.0)
  expect drifts.any(ppm => ppm > 50.0) and drifts.any(ppm => ppm < -50.0)
}

test "the oscillator follows the day and the year, and wanders by about 1 ppm a day" {
  var daily = 0.0, yearly = 0.0, wander_squared = 0.0
  for seed in 0..400 {
    daily += change_in_drift(seed, 6h) / 400.0
    yearly += change_in_drift(seed, 91 * 24h) / 400.0
    wander_squared += change_in_drift(seed, 24h).powi(2) / 400.0
  }

  expect 1.9 < daily < 2.2
  expect 8.5 < yearly < 11.5
  expect 0.8 < wander_squared < 1.3
}

fn change_in_drift(seed: Int, wait: Duration) -> F64 {
  var town = Town<1>.new(noon, seed)
  before = town.oscillator.drift_ppm()
  _ = town.wait(wait)
  town.oscillator.drift_ppm() - before
}

test "each kind of liar reports what it's said to" {
  var town = Town<5>.new(noon, each(0..3))
  for _ in 0..365 {
    _ = town.wait(24h)
    now = town.true_time
    reports = town.reports()
    for i, report in reports {
      behavior = town.references[i].behavior
      expect (report is none) == (behavior is :silent)
      span = report else continue
      expect 10ms <= (span.latest - span.earliest).abs() <= 100ms
      expect match behavior {
        :honest | :silent => span.has(now)
        :wrong_by(offset) => span.has(now + offset)
        :stuck_at(time) => span.has(time)
        :creeping_since(start) => span.has(now + (now - start) * 100 / 1_000_000)
        :conspiring => span.has(now + 2s)
        :backwards => span.latest <= now <= span.earliest
      }
    }
  }
}
