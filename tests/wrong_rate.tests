// Checks that liars, a wrong start and a coarse counter can't teach a rate that's far wrong.

import ../motor { Motor }
import ../townclock { Driver, Settings, Span }
import ./helpers { CountingMotor, noon, preferring, says }
import ./trial { Trial }

with Motor = CountingMotor {}

test "by default, one poll teaches at most a fortieth of 200 ppm" {
  way = each(-1, 1)
  var driver = Driver<1>.new(noon)
  driver.tick(7h)
  _ = driver.poll([says(noon + 7h + way * 2s)])
  expect driver.trim_ppb() == way * 5000
}

test "repeating a lie at once teaches nothing more" {
  var driver = Driver<1>.new(noon)
  driver.tick(7h)
  for count in 1..=50 { _ = driver.poll([says(noon + 7h + count * 2s)]) }
  expect driver.trim_ppb() == 5000 and driver.lag() == 100s
}

test "one liar in three can't spoil the next coast" {
  way = each(-1, 1)
  var trial = Trial<3>.new(ppm: way * 10)  // That's 864 ms a day.

  // For a day the liar is a second off, which the coarse reference can't rule out. That hides the
  // drift, and the liar then gives it up 20 ms at a time.
  for minutes_left in reverse 0..24 * 60 + 50 {
    lie = way * min(minutes_left * 20ms, 1s)
    _ = trial.run_round(truth => [says(truth), Span.around(truth, 1s), says(truth + lie)])
  }

  // It coasts no worse than if it had learned nothing.
  error = trial.time_error()
  trial.wait(24h)
  expect trial.time_error() <= error + 864ms
}

test "one liar in five can't teach a wrong rate while two references are silent" {
  way = each(-1, 1)
  var trial = Trial<5>.new(ppm: 0)
  for round in 1..=50 {
    lie = way * round * 20ms
    agreement = trial.run_round(truth => {
      coarse = Span.around(truth, 1s)
      [none, none, coarse, coarse, Span.around(truth + lie, 0s)]
    })

    expect agreement.span == Span.around(trial.truth + lie, 0s)
    expect trial.rate_error_ppb() <= 10_000
  }
}

// For some minutes, a minority creeps away from the true time, and some of the rest are silent.
data Spell { minutes: u8, liars: u8, creep: i8, silent: u8, honest_error: u16 }

// The liars come first, then the silent references, and then the honest ones.
fn Spell.reports<n>(self, truth: Moment, lie: Duration) -> [Span?; n] {
  liars = Int(@liars) % n.ceil_div(2)
  silent = Int(@silent) % (n - liars + 1)

  var reports: [Span?; n] = [none; n]
  for i in 0..liars { reports[i] = Span.around(truth + lie, 0s) }
  for i in liars + silent..n { reports[i] = Span.around(truth, Int(@honest_error) * 1ms) }
  reports
}

fn expect_no_wrong_rate<n>(spells: [Spell], settings: Settings) {
  var trial = Trial<n>.new(ppm: 0, settings: settings), lie = 0s
  for spell in spells {
    for _ in 0..spell.minutes {
      lie += Int(spell.creep) * 250us
      _ = trial.run_round(truth => spell.reports<n>(truth, lie))
      expect trial.rate_error_ppb() <= 10_000
    }
  }
}

// The law in laws/rate.stet is only for five references.
test "no minority teaches a wrong rate, however many are silent" (spells: [Spell; 4]) {
  for settings in [Settings {}, preferring] {  // The first reference is one of the liars.
    expect_no_wrong_rate<3>(spells, settings)
    expect_no_wrong_rate<4>(spells, settings)
    expect_no_wrong_rate<6>(spells, settings)
    expect_no_wrong_rate<7>(spells, settings)
  }
}

test "a clock that was set wrong isn't taken for a drifting one, as its reference warms up" {
  var trial = Trial<1>.new(ppm: 0, starts_fast_by: each(-1s, 1s))
  for minutes_left in reverse 0..50 {
    _ = trial.run_round(truth => [Span.around(truth, minutes_left * 20ms)])
  }

  // One poll may teach 5 ppm, but nothing here bears that out.
  expect trial.rate_error_ppb() <= 5000
}

// Returns the furthest that the rate gets from 0 in 1,440 rounds, if a perfect oscillator is read
// in whole units.
fn worst_trim_ppb(unit: Duration, interval: Duration, error: Duration) -> Int {
  var driver = Driver<3>.new(noon), counted = 0s, worst = 0
  for round in 1..=1440 {
    reading = round * interval / unit * unit
    driver.tick(reading - counted)
    counted = reading

    report: Span? = Span.around(noon + round * interval, error)
    _ = driver.poll([report; 3])
    worst = max(worst, driver.trim_ppb().abs())
  }

  worst
}

test "a counter of whole seconds teaches a wrong rate, unless the reports are widened for it" {
  expect worst_trim_ppb(1s, 60.01s, 10ms) > 100_000
  expect worst_trim_ppb(1s, 60.01s, 1.01s) <= 10_000
}

test "no counter teaches a wrong rate if the reports are widened by its unit" (extra_ms: i16) {
  unit = each(1ms, 55ms, 1s, 1m)
  expect worst_trim_ppb(unit, 1m + Int(extra_ms) * 1ms, unit + each(0s, 10ms)) <= 10_000
}
