// Checks the pulses that a driver sends, and what it does when it's told where the hands are.

import ../dial { Dial }
import ../motor { Motor, Polarity, Step }
import ../townclock { Driver }
import ./helpers { forever, noon }

with Motor = Dial.new(noon, 1m)

test "a step has to divide an hour" {
  for step in [7s, 0s, -1m, 40m, 2h, 1h + 1us] { expect Step.of(step) is none }
  for step in [1us, 1.5s, 1m, 20m, 1h] { expect Step.of(step) == step }
}

test "a jammed motor doesn't hold up the time, and the hands catch up afterward" {
  var driver = Driver<1>.new(noon)
  Motor.pulse.answer_next(:unconfirmed)
  driver.tick(10m)
  expect driver.now() == noon + 10m and driver.pulses_owed() == 10

  driver.tick(0s)
  expect Motor.shows == noon + 10m and driver.pulses_owed() == 0
}

test "a pulse is owed from the moment that its step begins until it's confirmed" {
  var driver = Driver<1>.new(noon + 59s)
  driver.tick(1s - 1us)
  expect driver.pulses_owed() == 0 and Motor.pulse never called

  Motor.pulse.answer_next(:unconfirmed)
  driver.tick(1us)
  expect driver.pulses_owed() == 1
  driver.tick(0s)
  expect driver.pulses_owed() == 0 and Motor.shows == noon + 1m
}

test "a long tick sends no whole turn, and nothing if that leaves the hands just ahead" {
  (elapsed, pulses, ahead) =
    each((11h - 1m, 659, 0s), (11h, 0, 1h), (12h, 0, 0s), (240h + 5m, 5, 0s), (24h - 1us, 0, 1m))
  var driver = Driver<1>.new(noon)
  driver.tick(elapsed)
  expect Motor.pulse.calls.size == pulses and driver.hands_show() == pulses * 1m
  expect driver.pulses_owed() == 0 and driver.waiting_ahead() == ahead
}

test "hands that jam for over eleven hours get their unconfirmed pulse, and then wait" {
  var driver = Driver<1>.new(noon)
  for minute in 1..11 * 60 + 30 {
    Motor.pulse.answer_next(:unconfirmed)
    driver.tick(1m)
    expect Motor.pulse.calls.size == minute and driver.hands_show() == 0s
    if minute == 660 {
      expect driver.pulses_owed() == 660 and driver.waiting_ahead() == 0s
    }

    if minute == 661 {
      expect driver.pulses_owed() == 1 and driver.waiting_ahead() == 1h
    }
  }

  driver.tick(1m)
  expect Motor.pulse.calls.map(call => call.args.polarity) == List.filled(690, Polarity.negative)
  expect Motor.past_twelve() == 1m and driver.hands_show() == 1m
  expect driver.pulses_owed() == 0 and driver.waiting_ahead() == 31m
}

test "telling the driver replaces its count, and the next tick acts on it" {
  var driver = Driver<1>.new(noon)
  driver.tell_hands(1h)
  expect driver.pulses_owed() == 0 and driver.waiting_ahead() == 1h and driver.now() == noon
  driver.tick(0s)

  driver.tell_hands(16h + 37m + 45s)
  expect driver.hands_show() == 4h + 37m and driver.pulses_owed() == 443 and driver.now() == noon

  driver.tell_hands(1h + 1m)
  expect Motor.pulse never called

  var dial = Dial.new(noon + 1h + 1m, 1m)
  with Motor = edit dial { driver.tick(0s) }
  expect Motor.pulse.calls.size == 659 and dial.past_twelve() == 0s and driver.now() == noon
}

test "a reading that was stored just before an unconfirmed step still puts the hands right" {
  var driver = Driver<1>.new(noon), dial = Dial.new(noon + 9h + 15m, 1m)
  driver.tell_hands(9h + 14m)
  with Motor = edit dial { driver.tick(0s) }
  expect Motor.pulse.calls.size == 166 and dial.steps_taken == 165
  expect dial.past_twelve() == 0s and driver.hands_show() == 0s
}

test "a reading that's two or three steps behind leaves the hands two steps fast" {
  (told, owed) = each((9h + 13m, 167), (9h + 12m, 168))
  var driver = Driver<3>.new(noon), dial = Dial.new(noon + 9h + 15m, 1m)
  driver.tell_hands(told)
  expect driver.pulses_owed() == owed

  with Motor = edit dial { driver.tick(0s) }
  expect driver.hands_show() == 0s and driver.pulses_owed() == 0 and dial.past_twelve() == 2m
}

test "telling the driver forgets an unconfirmed pulse" {
  var driver = Driver<1>.new(noon)
  Motor.pulse.answer_next(:unconfirmed)
  driver.tick(1m)
  driver.tell_hands(5m)
  expect driver.pulses_owed() == 0 and driver.waiting_ahead() == 4m

  driver.tick(0s)
  expect Motor.pulse.calls.size == 1
}

test "a reading of any size or sign is taken round the dial" {
  // On the dial, `forever` is 9:30:06.
  (told, shows) = each((12h, 0s), (-1us, 11h + 59m), (forever, 9h + 30m), (-forever, 2h + 29m))
  var driver = Driver<1>.new(noon)
  driver.tell_hands(told)
  expect driver.hands_show() == shows
}
