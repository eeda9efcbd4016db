// Runs simulated years of five references polled every minute, with a motor that fails to confirm
// one pulse in twenty, and checks the rules in NOTES.md after every minute.

import townclock { Agreement, Driver, Span }
import townclock/dial { Dial }
import townclock/motor { Motor }
import townclock/simulation { Town }

const new_year = Moment.from_seconds(1_798_761_600)
const minutes_in_year = 365 * 24 * 60

data Broken { rule: Text, at: Moment }

Broken is Shown {
  fn text(self) -> Text { "at {@at}, it wasn't true that {@rule}" }
}

data TooSlow { took: Duration }

fn confirm(rule: Str, holds: Bool, town: Town<5>) {
  if not holds { fail Broken { rule, at: town.true_time } }
}

fn is_honest(report: Span?, truth: Moment) -> Bool {
  report is some(span) and span.earliest <= truth <= span.latest
}

fn confirm_vote(reports: [Span?; 5], agreement: Agreement<5>, town: Town<5>) {
  if reports.count(report => is_honest(report, town.true_time)) < 3 { return }

  confirm("the span has the true time", is_honest(agreement.span, town.true_time), town)
  for i, report in reports {
    if is_honest(report, town.true_time) {
      confirm("an honest reference is accepted", agreement.verdicts[i] is :accepted, town)
    }
  }
}

fn run_year(seed: Int) {
  start = new_year + (seed % 3 - 1) * 1m  // The clock starts a minute slow, right or a minute fast.
  var town = Town<5>.new(new_year, seed), driver = Driver<5>.new(start)
  var dial = Dial.new(start, 1m, seed)
  dial.fault_chance = 0.05

  var coasted = 0, accurate = 0, worst = 0s, lost_pulses = 0, lost_confirmations = 0
  for minute in 0..minutes_in_year {
    before = driver.now()
    counted = town.wait(1m)
    with Motor = edit dial { driver.tick(counted) }

    correction = driver.now() - before - counted
    confirm("the clock goes forward", driver.now() > before, town)
    confirm("the correction is within its limit", correction.abs() <= counted / 1000 + 1us, town)

    behind = (driver.now().round_down(1m) - dial.shows) / 1m
    owed = driver.pulses_owed()
    confirm("the hands show the time", behind == owed or (behind == owed - 1 and owed > 0), town)
    lost_pulses += Int(owed > 0 and behind == owed)
    lost_confirmations += Int(behind == owed - 1)

    reports = town.reports()
    agreement = driver.poll(reports)
    confirm_vote(reports, agreement, town)

    error = (driver.now() - town.true_time).abs()
    coasted += Int(agreement.span is none)
    accurate += Int(error <= 50ms)
    if minute >= 24 * 60 { worst = max(worst, error) }  // The first day closes the starting error.
  }

  dial.fault_chance = 0.0
  with Motor = edit dial { driver.tick(0s) }
  confirm("each minute had one pulse", dial.steps_taken == (driver.now() - start) / 1m, town)
  confirm("pulses were lost", lost_pulses > 1000, town)
  confirm("confirmations were lost", lost_confirmations > 1000, town)

  Console.print("seed {seed}: coasted {coasted} min, within 50 ms {accurate} min, worst {worst}")
  confirm("it had to coast", coasted > 0, town)
  confirm("it's within 50 ms for 95% of the year", accurate * 100 >= minutes_in_year * 95, town)

  // A majority of conspirators can take it two seconds off.
  confirm("it's never 3 s off", worst < 3s, town)
}

fn main() {
  for seed in 0..6 {
    began = Clock.monotonic()
    run_year(seed)

    // The spec asks for seconds. It takes a small part of one, which leaves room for a busy
    // machine.
    took = Clock.monotonic() - began
    if took > 10s { fail TooSlow { took } }
  }
}
