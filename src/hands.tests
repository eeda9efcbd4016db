import ../dial { Dial }
import ../tests/helpers { noon }
import ./simulated/scripted_motor { Fate, ScriptedMotor }

test "a pulse is sent as each step begins, and only once" with Motor = Dial.new(noon, 1m) {
  var hands = Hands.new(59s, 1m)
  hands.catch_up(1m - 1us)
  expect Motor.pulse never called

  hands.catch_up(1m)
  hands.catch_up(1m)
  expect Motor.pulse.calls.size == 1 and Motor.shows == noon + 1m

  hands.catch_up(3m)
  expect Motor.pulse.calls.map(call => call.args.polarity) == [:negative, :positive, :negative]
}

test "an unconfirmed pulse is repeated with the same polarity" with Motor = Dial.new(noon, 1m) {
  var hands = Hands.new(0s, 1m)
  Motor.pulse.answer_next(:unconfirmed)
  hands.catch_up(2m)
  expect hands.owed(2m) == 2 and Motor.shows == noon

  hands.catch_up(2m)
  expect hands.owed(2m) == 0 and Motor.shows == noon + 2m
  expect Motor.pulse.calls.map(call => call.args.polarity) == [:negative, :negative, :positive]
}

test "the simulated motor ignores a repeated polarity" with Motor = Dial.new(noon, 1m) {
  _ = Motor.pulse(:positive)
  expect Motor.shows == noon
  _ = Motor.pulse(:negative)
  _ = Motor.pulse(:negative)
  expect Motor.shows == noon + 1m
}

test "a bad motor loses and doubles nothing" (start_second: i16, ticks: List<u16>, seed: u32) {
  start = Moment.from_seconds(start_second)  // This is on either side of 1970.
  var dial = Dial.new(start, 9s, seed), now = start - Moment.epoch(), hands = Hands.new(now, 9s)
  dial.fault_chance = 0.4
  for tick in ticks {
    now += tick * 1ms
    with Motor = edit dial { hands.catch_up(now) }
    expect dial.shows - Moment.epoch() <= now
  }

  dial.fault_chance = 0.0
  with Motor = edit dial { hands.catch_up(now) }
  expect dial.shows - Moment.epoch() == now.round_down(9s) and hands.owed(now) == 0
}

test "no run of four lost pulses or confirmations loses or doubles a step" {
  fates: List<Fate> = [each(Fate.all), each(Fate.all), each(Fate.all), each(Fate.all)]
  var minute = each(-3, 0), motor = ScriptedMotor { fates, position: minute.floor_mod(720) }
  var hands = Hands.new(minute * 1m, 1m)
  for wait in [1, 0, 3, 1, 0, 0] {  // A call stops at a fault, so there are calls to spare.
    minute += wait
    with Motor = edit motor { hands.catch_up(minute * 1m) }
    expect (motor.position - hands.position).floor_mod(720) <= 1
    expect (minute - motor.position).floor_mod(720) <= 5  // They're never ahead.
  }

  expect motor.position == minute.floor_mod(720) and hands.position == motor.position

  // Each fault cost one more pulse, and there were no others.
  expect motor.pulses == 5 + fates.count(fate => fate is not :works)
}

test "hands wait if they're up to an hour ahead, and otherwise go forward" {
  step = each(1s, 1m, 20m, 1h)
  shows = each(0s, 1h, 11h)
  for lead in 0..12h / step {
    var hands = Hands.new(shows, step)
    time = shows - lead * step + step - 1us
    expected = if lead * step <= 1h { (0, lead * step) } else { (12h / step - lead, 0s) }
    expect (hands.owed(time), hands.waiting_ahead(time)) == expected
  }
}
