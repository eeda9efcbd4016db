// Runs simulated years of five references polled every minute, and checks the rules in NOTES.md
// after every minute. Three clocks get the same ticks and reports, and each has its own checks.

import townclock { Agreement, Change, Driver, Settings, Span, SummerTime, Zone }
import townclock/dial { Dial }
import townclock/motor { Motor }
import townclock/simulation { Town }

const new_year = Moment.from_seconds(1_798_761_600)
const minutes_in_year = 365 * 24 * 60

const london = Zone {
  summer_time: SummerTime {
    begins: Change { month: 3, week: :last, weekday: :sunday, at: 1h },
    ends: Change { month: 10, week: :last, weekday: :sunday, at: 1h },
  },
}

const summer_begins = Moment.from_seconds(1_806_195_600)  // 2027-03-28T01:00Z
const summer_ends = Moment.from_seconds(1_824_944_400)    // 2027-10-31T01:00Z

data Broken { rule: Text, at: Moment }

Broken is Shown {
  fn text(self) -> Text { "at {@at}, it wasn't true that {@rule}" }
}

data TooSlow { took: Duration }

// What the town gives each clock in one minute, and the true time at its end.
data Round { minute: Int, counted: Duration, reports: [Span?; 5], truth: Moment }

fn confirm(rule: Str, holds: Bool, at: Moment) {
  if not holds { fail Broken { rule, at } }
}

fn contains(span: Span?, moment: Moment) -> Bool {
  span is some(ends) and ends.earliest <= moment <= ends.latest
}

fn Round.is_honest(self, reference: Int) -> Bool { contains(@reports[reference], @truth) }

fn Round.most_are_honest(self) -> Bool { @reports.count(report => contains(report, @truth)) >= 3 }

// Returns hands whose motor fails to confirm one pulse in twenty.
fn faulty_dial(shows: Moment, seed: Int) -> Dial {
  var dial = Dial.new(shows, 1m, seed)
  dial.fault_chance = 0.05
  dial
}

// A clock with the default settings. It's checked for its rate, its pulses and its verdicts.
data PlainClock { driver: Driver<5>, dial: Dial, lost_pulses: Int = 0, lost_confirmations: Int = 0 }

fn PlainClock.new(start: Moment, seed: Int) -> PlainClock {
  PlainClock { driver: Driver<5>.new(start), dial: faulty_dial(start, seed) }
}

fn PlainClock.tick(edit self, round: Round) {
  before = @driver.now()
  with Motor = edit @dial { @driver.tick(round.counted) }

  correction = @driver.now() - before - round.counted
  limit = round.counted / 1000 + 1us
  confirm("the clock goes forward", @driver.now() > before, round.truth)
  confirm("the correction is within its limit", correction.abs() <= limit, round.truth)

  behind = (@driver.now().round_down(1m) - @dial.shows) / 1m
  owed = @driver.pulses_owed()
  is_right = behind == owed or (behind == owed - 1 and owed > 0)
  confirm("the hands show the time", is_right, round.truth)
  @lost_pulses += Int(owed > 0 and behind == owed)
  @lost_confirmations += Int(behind == owed - 1)
}

fn PlainClock.poll(edit self, round: Round) -> Agreement<5> {
  agreement = @driver.poll(round.reports)
  if not round.most_are_honest() { return agreement }

  confirm("the span has the true time", contains(agreement.span, round.truth), round.truth)
  for i, verdict in agreement.verdicts {
    if round.is_honest(i) {
      confirm("an honest reference is accepted", verdict is :accepted, round.truth)
    }
  }

  agreement
}

fn PlainClock.finish(edit self, start: Moment, end: Moment) {
  @dial.fault_chance = 0.0
  with Motor = edit @dial { @driver.tick(0s) }
  confirm("each minute had one pulse", @dial.steps_taken == (@driver.now() - start) / 1m, end)
  confirm("pulses were lost", @lost_pulses > 1000, end)
  confirm("confirmations were lost", @lost_confirmations > 1000, end)
}

// A clock in London, whose hands someone meddles with. It has to show local time, and to keep the
// same time as the plain clock.
data LondonClock { driver: Driver<5>, dial: Dial, start: Moment, minutes_owing: Int = 0 }

fn LondonClock.new(start: Moment, seed: Int) -> LondonClock {
  driver = Driver<5>.new(start, Settings { zone: london })
  LondonClock { driver, dial: faulty_dial(start, seed), start }
}

fn LondonClock.run(edit self, round: Round, plain: Driver<5>, agreement: Agreement<5>) {
  if round.minute % 10_000 == 9999 {
    @dial = faulty_dial(@start + round.minute / 10_000 * 97m, round.minute)
    @driver.tell_hands(@dial.past_twelve())
  }

  with Motor = edit @dial { @driver.tick(round.counted) }
  agrees = @driver.poll(round.reports) == agreement
  confirm("the verdicts are the same in London", agrees, round.truth)
  confirm("so is the time", @driver.now() == plain.now(), round.truth)
  confirm("so is the rate", @driver.trim_ppb() == plain.trim_ppb(), round.truth)

  offset = if summer_begins <= @driver.now() < summer_ends { 1h } else { 0s }
  confirm("the offset is London's", @driver.offset() == offset, round.truth)
  if @driver.pulses_owed() > 0 {
    @minutes_owing += 1
    return
  }

  ahead = ((@dial.shows - (@driver.now() + offset).round_down(1m)) / 1m).floor_mod(720) * 1m
  is_right = ahead <= 1h and ahead == @driver.waiting_ahead()
  confirm("the hands are right or waiting", is_right, round.truth)
}

fn LondonClock.finish(self, end: Moment) {
  confirm("London was seldom owed a pulse", @minutes_owing * 10 < minutes_in_year, end)
}

// A clock that prefers its first reference, which misbehaves as often as the rest. It has to give
// the plain clock's verdicts, and is checked for where its estimate goes.
data PreferringClock { driver: Driver<5>, dial: Dial }

fn PreferringClock.new(start: Moment) -> PreferringClock {
  driver = Driver<5>.new(start, Settings { prefers_first: true })
  PreferringClock { driver, dial: Dial.new(start, 1m) }
}

fn PreferringClock.run(edit self, round: Round, agreement: Agreement<5>) {
  truth = round.truth
  with Motor = edit @dial { @driver.tick(round.counted) }
  before = @driver.now() + @driver.lag()
  confirm("the switch changes no verdict", @driver.poll(round.reports) == agreement, truth)
  span = agreement.span else return

  estimate = @driver.now() + @driver.lag()
  confirm("the estimate is inside the span", contains(span, estimate), truth)
  if agreement.verdicts[0] is :accepted {
    confirm("it's inside the preferred report", contains(round.reports[0], estimate), truth)
  }

  if round.is_honest(0) and round.most_are_honest() {
    // Each reading of the estimate is rounded down to a microsecond.
    confirm("it's no further off", (estimate - truth).abs() <= (before - truth).abs() + 1us, truth)
  }
}

// How close the plain clock has kept to the true time.
data Accuracy { minutes_coasted: Int = 0, minutes_close: Int = 0, worst: Duration = 0s }

fn Accuracy.add(edit self, round: Round, now: Moment, agreement: Agreement<5>) {
  error = (now - round.truth).abs()
  @minutes_coasted += Int(agreement.span is none)
  @minutes_close += Int(error <= 50ms)

  // The first day closes the starting error.
  if round.minute >= 24 * 60 { @worst = max(@worst, error) }
}

fn Accuracy.finish(self, seed: Int, end: Moment) {
  (coasted, close) = (@minutes_coasted, @minutes_close)
  Console.print("seed {seed}: coasted {coasted} min, within 50 ms {close} min, worst {@worst}")
  confirm("it had to coast", coasted > 0, end)
  confirm("it's within 50 ms for 95% of the year", close * 100 >= minutes_in_year * 95, end)

  // A majority of conspirators can take it two seconds off.
  confirm("it's never 3 s off", @worst < 3s, end)
}

fn run_year(seed: Int) {
  start = new_year + (seed % 3 - 1) * 1m  // The clocks start a minute slow, right or a minute fast.
  var town = Town<5>.new(new_year, seed), accuracy = Accuracy {}
  var plain = PlainClock.new(start, seed)
  var in_london = LondonClock.new(start, seed)
  var preferring = PreferringClock.new(start)

  for minute in 0..minutes_in_year {
    counted = town.wait(1m)
    reports = town.reports()
    round = Round { minute, counted, reports, truth: town.true_time }

    plain.tick(round)
    agreement = plain.poll(round)
    accuracy.add(round, plain.driver.now(), agreement)
    in_london.run(round, plain.driver, agreement)
    preferring.run(round, agreement)
  }

  plain.finish(start, town.true_time)
  in_london.finish(town.true_time)
  accuracy.finish(seed, town.true_time)
}

fn main() {
  for seed in 0..6 {
    began = Clock.monotonic()
    run_year(seed)

    // The spec asks for seconds. It takes a small part of one, which leaves room for a busy
    // machine.
    took = Clock.monotonic() - began
    if took > 10s { fail TooSlow { took } }
  }
}
