// Checks that a clock learns a steady drift and catches up, when most of its references are honest.
// What it mustn't learn is in wrong_rate.tests.

import random
import ../motor { Motor }
import ../townclock { Driver, Span }
import ./helpers { CountingMotor, majority_says, noon, says, silence }
import ./trial { Trial }

const day = 24h

with Motor = CountingMotor {}

// The references answer in the first `length` rounds of each `period`, to within `error`.
data Visits { length: Int, period: Int, error: Duration }

// Returns what a reference reports in a round. They're counted from 1.
fn Visits.report(self, round: Int, truth: Moment) -> Span? {
  if (round - 1) % @period < @length { Span.around(truth, @error) } else { none }
}

fn expect_settled_from(settled_day: Int, take trial: Trial<3>, visits: Visits) {
  for round in 1..=365 * 1440 {
    _ = trial.run_round(truth => [visits.report(round, truth); 3])
    is_settled = round >= settled_day * 1440
    if is_settled { expect trial.time_error() <= 2s }
    if is_settled or trial.ppm == 0 { expect trial.rate_error_ppb() <= 10_000 }
  }
}

test "half an hour of coarse reports a day is enough to learn the rate and catch up" {
  set_time_limit(120s)
  way = each(1, -1)
  visits = Visits { length: 30, period: 1440, error: 500ms }
  expect_settled_from(60, Trial<3>.new(way * 150, way * 2m), visits)
}

test "one majority a day is enough to learn the rate and catch up" {
  set_time_limit(120s)
  (ppm, fast_by, days) = each((150, 2m, 60), (199, 0s, 60), (114, 10m, 120), (0, 10m, 120))
  expect_settled_from(days, Trial<3>.new(ppm, fast_by), Visits {
    length: 1,
    period: 1440,
    error: 10ms,
  })
}

test "four hours of coarse reports a week are enough to learn the rate and catch up" {
  set_time_limit(120s)
  var trial = Trial<3>.new(50, 10m)
  visits = Visits { length: 240, period: 7 * 1440, error: 1s }
  for round in 1..=365 * 1440 {
    _ = trial.run_round(truth => [visits.report(round, truth); 3])
  }

  expect trial.time_error() <= 10s
  expect trial.rate_error_ppb() <= 10_000
}

test "a clock whose references only come in at night still finds the time and the rate" {
  var trial = Trial<5>.new(ppm: each(-150, 150), starts_fast_by: each(-2m, 2m))
  for minute in 0..10 * 1440 {
    _ = trial.run_round(truth => if minute % 1440 < 8 * 60 {
      majority_says(truth)
    } else {
      silence
    })
  }

  expect trial.time_error() <= 20ms and trial.rate_error_ppb() <= 100
}

type SteadyPpm = Int where -199 <= it <= 199

// Where the true time falls in a report, in quarters of the way through it. Polls take these in
// turn.
type Quarter = Int where 0 <= it <= 4
type Pattern = List<Quarter> where 1 <= it.size <= 6

fn honest_report(truth: Moment, width: Duration, pattern: Pattern, turn: Int) -> Span {
  earliest = truth - width * pattern[turn % pattern.size] / 4
  Span { earliest, latest: earliest + width }
}

// The references are away for some days, and then answer a few polls that are a minute apart.
type Absence = Int where 1 <= it <= 30
type Stay = Int where 1 <= it <= 8
data Habit { days_away: Absence, polls: Stay, pattern: Pattern }

// Runs a visit and the coast after it. One silent poll cuts the lag as well as many would.
fn Trial.run_visit<n>(edit self, visit: Int, habit: Habit, width: Duration) {
  for poll in 0..habit.polls {
    @poll(honest_report(@truth, width, habit.pattern, visit * habit.polls + poll))
    @wait(1m)
  }

  @poll(none)
  @wait(habit.days_away * day)
}

fn expect_to_catch_up(take trial: Trial<3>, habit: Habit, width: Duration) {
  for visit in 0..60 { trial.run_visit(visit, habit, width) }

  // Each coast may close 10 s, and what's left of the drift mustn't undo more than a tenth of that.
  caught_up = 61 + trial.time_error() / 9s
  for visit in 60..caught_up + 20 {
    trial.run_visit(visit, habit, width)
    expect trial.rate_error_ppb() <= 10_000
    if visit >= caught_up { expect trial.time_error() <= 2 * width + 50ms }
  }
}

test "however brief and rare the visits, any steady drift is learned and any start caught up" (
  ppm: SteadyPpm,
  minutes_fast: i8,
  habit: Habit,
) {
  set_time_limit(120s)
  expect_to_catch_up(Trial<3>.new(ppm, Int(minutes_fast) * 1m), habit, each(20ms, 100ms, 2s))
}

// Runs a round that's `late` for an hour, in which the references give the second that it truly is.
fn Trial.run_hour<n>(edit self, hour: Int, late: Duration) {
  @wait(noon + hour * 1h + late - @truth)
  second = @truth.round_down(1s)
  @poll(Span { earliest: second, latest: second + 1s })
}

test "whole seconds teach the rate, though polls are early and late by turns" {
  var trial = Trial<3>.new(50)
  for hour in 1..=365 * 24 {
    trial.run_hour(hour, if hour % 2 == 1 { -1ms } else { 1ms })
    if hour < 14 * 24 { continue }
    expect trial.rate_error_ppb() <= 10_000

    var coasting = copy trial
    coasting.poll(none)
    coasting.wait(day)
    expect coasting.time_error() <= 2s
  }
}

test "whole seconds teach the rate, though polls are early and late at random" {
  var trial = Trial<3>.new(50), rng = random.new(each(0..100))
  for hour in 1..=14 * 24 { trial.run_hour(hour, rng.between(-5000, 5000) * 1us) }
  expect trial.rate_error_ppb() <= 10_000
}

test "fine reports teach the rate in a day, though the true time is at each end by turns" {
  var trial = Trial<3>.new(50)
  for round in 1..=14 * 1440 {
    _ = trial.run_round(truth => [honest_report(truth, 20ms, [4, 0], round); 3])
    if round >= 1440 { expect trial.rate_error_ppb() <= 10_000 }
  }
}

type PollMinutes = Int where 1 <= it <= 240

test "reports a second wide teach any steady drift in two weeks, wherever the true time falls" (
  ppm: SteadyPpm,
  minutes_fast: i8,
  minutes_apart: PollMinutes,
  pattern: Pattern,
) {
  set_time_limit(120s)
  var trial = Trial<3>.new(ppm, Int(minutes_fast) * 1m)
  for turn in 0..21 * 1440 / minutes_apart {
    trial.wait(minutes_apart * 1m)
    trial.poll(honest_report(trial.truth, 1s, pattern, turn))
    if trial.truth >= noon + 14 * day { expect trial.rate_error_ppb() <= 10_000 }
  }
}

test "an oscillator that's 200 ppm slow holds the rate at its limit, and still keeps time" {
  var trial = Trial<3>.new(ppm: -200)
  trial.run_rounds(each(1, 7) * 1440, truth => [says(truth); 3])
  expect trial.driver.trim_ppb() == 200_000 and trial.time_error() <= 11ms
}

test "three good references in five teach the rate just as five do" {
  var three = Trial<5>.new(ppm: 50), five = Trial<5>.new(ppm: 50)
  others = each([none, none], [none, says(noon - 1h)], [says(noon - 1h), says(noon - 1h)])
  for _ in 0..1440 {
    _ = three.run_round(truth => [says(truth), says(truth), says(truth), others[0], others[1]])
    _ = five.run_round(truth => [says(truth); 5])
    expect three.driver.trim_ppb() == five.driver.trim_ppb()
  }

  expect three.rate_error_ppb() <= 100
}

test "three references that differ, or are coarse, still teach the rate" {
  (offset, error, days) = each((8ms, 10ms, 1), (0s, 1s, 14))
  var trial = Trial<5>.new(ppm: 50)
  trial.run_rounds(days * 1440, truth => {
    [says(truth - offset), says(truth + offset), Span.around(truth, error), none, none]
  })

  expect trial.rate_error_ppb() <= 100
}
