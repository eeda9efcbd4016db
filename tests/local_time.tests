// Checks that the hands show local time, through each change of summer time.

import ../dial { Dial }
import ../motor { Motor, Outcome, Polarity }
import ../src/simulated/scripted_motor { Fate, ScriptedMotor }
import ../townclock { Driver, Settings, Zone }
import ./helpers { CountingMotor, forever, london, noon, sydney, utc }

test "the hands go forward an hour at the moment that summer time begins" {
  start = utc("2027-03-28T00:59")
  var driver = Driver<1>.new(start, Settings { zone: london }), dial = Dial.new(start, 1m)
  expect driver.hands_show() == 59m
  with Motor = edit dial { driver.tick(1m - 1us) }
  expect Motor.pulse never called and driver.offset() == 0s

  with Motor = edit dial { driver.tick(1us) }
  expect Motor.pulse.calls.size == 61 and Motor.pulse.calls[0].args.polarity is :positive
  expect driver.hands_show() == 2h and dial.past_twelve() == 2h
  expect driver.offset() == 1h and driver.now() == start + 1m
}

// Hands whose motor needs a rest, so it only takes the first pulse of each tick.
data SlowMotor { shows: Duration, last_polarity: Polarity, is_rested: Bool = true }

SlowMotor is Motor {
  fn pulse(edit self, polarity: Polarity) -> Outcome {
    if not @is_rested { return :unconfirmed }
    if polarity != @last_polarity { @shows += 1m }
    @last_polarity = polarity
    @is_rested = false
    :confirmed
  }
}

test "a motor that needs a rest goes forward to summer time by a step each tick" {
  start = utc("2027-03-28T00:59")
  var driver = Driver<3>.new(start, Settings { zone: london })
  var motor = SlowMotor { shows: 59m, last_polarity: :negative }
  for (until, shows, owed) in [(1m, 1h, 60), (2m, 2h, 1), (2m + 1s, 2h + 1m, 0)] {
    while driver.now() < start + until {
      with Motor = edit motor { driver.tick(1s) }
      motor.is_rested = true
    }

    expect motor.shows == shows and driver.pulses_owed() == owed
  }
}

test "the hands wait for an hour when summer time ends" {
  start = utc("2027-10-31T00:59")
  var driver = Driver<1>.new(start, Settings { zone: london }), dial = Dial.new(start + 1h, 1m)
  for minutes_ahead in reverse 0..60 {
    expect driver.hands_show() == 1h + 59m
    with Motor = edit dial { driver.tick(1m) }
    expect Motor.pulse never called
    expect driver.pulses_owed() == 0 and driver.waiting_ahead() == minutes_ahead * 1m
  }

  with Motor = edit dial { driver.tick(1m) }
  expect Motor.pulse.calls.map(call => call.args.polarity) == [:positive]
  expect driver.hands_show() == 2h and dial.past_twelve() == 2h
}

test "an unconfirmed pulse is repeated even if the hands are then to wait" {
  var driver = Driver<1>.new(utc("2027-10-31T00:58"), Settings { zone: london })
  var motor = ScriptedMotor { fates: [each(Fate.loses_pulse, :loses_confirmation)], position: 118 }
  with Motor = edit motor { driver.tick(1m) }
  expect driver.hands_show() == 1h + 58m and driver.pulses_owed() == 1

  with Motor = edit motor { driver.tick(1m) }
  expect Motor.pulse.calls.map(call => call.args.polarity) == [:negative, :negative]
  expect motor.position == 119 and driver.hands_show() == 1h + 59m
  expect driver.pulses_owed() == 0 and driver.waiting_ahead() == 59m
}

test "summer time may span the new year" {
  var driver = Driver<1>.new(noon, Settings { zone: sydney }), dial = Dial.new(noon + 11h, 1m)
  expect driver.hands_show() == 11h and driver.offset() == 11h
  for (change, before, after) in [("2027-04-03T16:00", 11h, 10h), ("2027-10-02T16:00", 10h, 11h)] {
    with Motor = edit dial { driver.tick(utc(change) - 1us - driver.now()) }
    expect driver.offset() == before
    with Motor = edit dial { driver.tick(1us) }
    expect driver.offset() == after
  }
}

test "steps are counted from twelve on the dial, whatever the offset" {
  kathmandu = Zone { standard_offset: 5h + 45m }
  (step, shows) = each((1m, 5h + 45m), (30m, 5h + 30m), (1h, 5h))
  var driver = Driver<1>.new(noon, Settings { step, zone: kathmandu })
  var dial = Dial.new(driver.now() + driver.offset(), step)
  expect driver.hands_show() == shows and dial.past_twelve() == shows

  with Motor = edit dial { driver.tick(shows + step - (5h + 45m)) }
  expect Motor.pulse.calls.map(call => call.args.polarity) == [:positive]
  expect dial.past_twelve() == shows + step
}

test "a year in London has a pulse for each minute, and the hands are wrong for 59 of them" {
  set_time_limit(120s)
  var driver = Driver<1>.new(utc("2027-01-01T00:00"), Settings { zone: london })
  var motor = CountingMotor {}, wrong = 0
  (begins, ends) = (utc("2027-03-28T01:00"), utc("2027-10-31T01:00"))
  for minute in 1..=365 * 1440 {
    with Motor = edit motor { driver.tick(1m) }
    local_minute = minute + if begins <= driver.now() < ends { 60 } else { 0 }
    wrong += Int(motor.pulses % 720 != local_minute % 720)
  }

  expect motor.pulses == 525_600 and wrong == 59
}

test "the hands show local time at either end of time" {
  standard_offset = each(-12h, 14h)
  start = each(Moment.epoch() - forever, Moment.epoch() + forever - 2m)
  var driver = Driver<1>.new(start, Settings { zone: Zone { ..sydney, standard_offset } })
  var motor = CountingMotor {}
  with Motor = edit motor { driver.tick(2m) }
  local_minute = (driver.now().micros() + driver.offset().micros()).floor_div(60_000_000)
  expect motor.pulses == 2 and driver.hands_show() == local_minute.floor_mod(720) * 1m
}
