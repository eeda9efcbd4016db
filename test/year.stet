// Runs simulated years of five references polled every minute, with a motor that fails to confirm
// one pulse in twenty, and checks the rules in NOTES.md after every minute. A second clock gets
// the same ticks and reports, but shows London's time, and someone meddles with its hands. A
// third gets them too, and prefers its first reference, which misbehaves as often as the rest.

import townclock { Agreement, Change, Driver, Settings, Span, SummerTime, Zone }
import townclock/dial { Dial }
import townclock/motor { Motor }
import townclock/simulation { Town }

const new_year = Moment.from_seconds(1_798_761_600)
const minutes_in_year = 365 * 24 * 60

const london = Zone {
  summer_time: SummerTime {
    begins: Change { month: 3, week: :last, weekday: :sunday, at: 1h },
    ends: Change { month: 10, week: :last, weekday: :sunday, at: 1h },
  },
}

const summer_begins = Moment.from_seconds(1_806_195_600)  // 2027-03-28T01:00Z
const summer_ends = Moment.from_seconds(1_824_944_400)    // 2027-10-31T01:00Z

data Broken { rule: Text, at: Moment }

Broken is Shown {
  fn text(self) -> Text { "at {@at}, it wasn't true that {@rule}" }
}

data TooSlow { took: Duration }

fn confirm(rule: Str, holds: Bool, town: Town<5>) {
  if not holds { fail Broken { rule, at: town.true_time } }
}

fn is_honest(report: Span?, truth: Moment) -> Bool {
  report is some(span) and span.earliest <= truth <= span.latest
}

fn confirm_vote(reports: [Span?; 5], agreement: Agreement<5>, town: Town<5>) {
  if reports.count(report => is_honest(report, town.true_time)) < 3 { return }

  confirm("the span has the true time", is_honest(agreement.span, town.true_time), town)
  for i, report in reports {
    if is_honest(report, town.true_time) {
      confirm("an honest reference is accepted", agreement.verdicts[i] is :accepted, town)
    }
  }
}

fn confirm_local_time(driver: Driver<5>, dial: Dial, town: Town<5>) {
  offset = if summer_begins <= driver.now() < summer_ends { 1h } else { 0s }
  confirm("the offset is London's", driver.offset() == offset, town)
  if driver.pulses_owed() > 0 { return }

  ahead = ((dial.shows - (driver.now() + offset).round_down(1m)) / 1m).floor_mod(720) * 1m
  confirm("the hands are right or waiting", ahead <= 1h and ahead == driver.waiting_ahead(), town)
}

// Polls a clock that prefers its first reference, with reports that another clock has judged.
fn confirm_preferring(
  edit driver: Driver<5>,
  reports: [Span?; 5],
  agreement: Agreement<5>,
  town: Town<5>,
) {
  before = driver.now() + driver.lag()
  confirm("the switch changes no verdict", driver.poll(reports) == agreement, town)
  span = agreement.span else return

  estimate = driver.now() + driver.lag()
  confirm("the estimate is inside the span", span.has(estimate), town)
  if agreement.verdicts[0] is :accepted {
    confirm("it's inside the preferred report", is_honest(reports[0], estimate), town)
  }

  truth = town.true_time
  if is_honest(reports[0], truth) and reports.count(report => is_honest(report, truth)) >= 3 {
    // Each reading of the estimate is rounded down to a microsecond.
    confirm("it's no further off", (estimate - truth).abs() <= (before - truth).abs() + 1us, town)
  }
}

fn run_year(seed: Int) {
  start = new_year + (seed % 3 - 1) * 1m  // The clock starts a minute slow, right or a minute fast.
  var town = Town<5>.new(new_year, seed), driver = Driver<5>.new(start)
  var dial = Dial.new(start, 1m, seed)
  dial.fault_chance = 0.05
  var local = Driver<5>.new(start, Settings { zone: london }), local_dial = copy dial, unsettled = 0
  var preferring = Driver<5>.new(start, Settings { prefers_first: true })
  var preferring_dial = Dial.new(start, 1m)

  var coasted = 0, accurate = 0, worst = 0s, lost_pulses = 0, lost_confirmations = 0
  for minute in 0..minutes_in_year {
    before = driver.now()
    counted = town.wait(1m)
    with Motor = edit dial { driver.tick(counted) }

    correction = driver.now() - before - counted
    confirm("the clock goes forward", driver.now() > before, town)
    confirm("the correction is within its limit", correction.abs() <= counted / 1000 + 1us, town)

    behind = (driver.now().round_down(1m) - dial.shows) / 1m
    owed = driver.pulses_owed()
    confirm("the hands show the time", behind == owed or (behind == owed - 1 and owed > 0), town)
    lost_pulses += Int(owed > 0 and behind == owed)
    lost_confirmations += Int(behind == owed - 1)

    reports = town.reports()
    agreement = driver.poll(reports)
    confirm_vote(reports, agreement, town)

    if minute % 10_000 == 9999 {
      local_dial = Dial.new(start + minute / 10_000 * 97m, 1m, minute)
      local_dial.fault_chance = 0.05
      local.tell_hands(local_dial.past_twelve())
    }

    with Motor = edit local_dial { local.tick(counted) }
    confirm("the verdicts are the same in London", local.poll(reports) == agreement, town)
    confirm("so is the time", local.now() == driver.now(), town)
    confirm("so is the rate", local.trim_ppb() == driver.trim_ppb(), town)
    confirm_local_time(local, local_dial, town)
    unsettled += Int(local.pulses_owed() > 0)

    with Motor = edit preferring_dial { preferring.tick(counted) }
    confirm_preferring(edit preferring, reports, agreement, town)

    error = (driver.now() - town.true_time).abs()
    coasted += Int(agreement.span is none)
    accurate += Int(error <= 50ms)
    if minute >= 24 * 60 { worst = max(worst, error) }  // The first day closes the starting error.
  }

  dial.fault_chance = 0.0
  with Motor = edit dial { driver.tick(0s) }
  confirm("each minute had one pulse", dial.steps_taken == (driver.now() - start) / 1m, town)
  confirm("pulses were lost", lost_pulses > 1000, town)
  confirm("confirmations were lost", lost_confirmations > 1000, town)
  confirm("London was seldom owed a pulse", unsettled * 10 < minutes_in_year, town)

  Console.print("seed {seed}: coasted {coasted} min, within 50 ms {accurate} min, worst {worst}")
  confirm("it had to coast", coasted > 0, town)
  confirm("it's within 50 ms for 95% of the year", accurate * 100 >= minutes_in_year * 95, town)

  // A majority of conspirators can take it two seconds off.
  confirm("it's never 3 s off", worst < 3s, town)
}

fn main() {
  for seed in 0..6 {
    began = Clock.monotonic()
    run_year(seed)

    // The spec asks for seconds. It takes a small part of one, which leaves room for a busy
    // machine.
    took = Clock.monotonic() - began
    if took > 10s { fail TooSlow { took } }
  }
}
