const noon = Moment.from_seconds(1_800_014_400)

test "the oscillator counts at the rate that it drifts, even in short ticks" (seed: u32) {
  var town = Town<1>.new(noon, seed), counted = 0s
  drift_ppm = town.oscillator.drift_ppm()
  for _ in 0..1000 { counted += town.wait(1ms) }
  expect (F64((counted - 1s).micros()) - drift_ppm).abs() < 1.1
}

test "an honest reference's report always has the true time" (seed: u32) {
  var town = Town<3>.new(noon, seed)
  for _ in 0..300 {
    _ = town.wait(1h)
    reports = town.reports()
    for i, report in reports {
      if town.references[i].behavior is :honest {
        expect report is some(span) and span.has(town.true_time)
      }
    }
  }
}

test "in a year, the references tell every kind of lie" {
  var town = Town<5>.new(noon, 1), lies = Set<Text>()
  for _ in 0..365 {
    _ = town.wait(24h)
    reports = town.reports()
    for i, report in reports {
      if report is some(span) and span.has(town.true_time) { continue }
      lies.add("{town.references[i].behavior}".cut('(').0)
    }
  }

  expect lies.size == 6
}
