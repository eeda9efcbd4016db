// Checks that the hands come right if the motor and its owner do as they're asked, and what happens
// if they don't.

import ./tests/helpers { noon }
import ./townclock { Driver }

// It starts at noon, and goes by the last polarity that moved it.
data TowerMotor {
  confirms_repeats: Bool = true,
  lost_confirmations: List<Int> = [],  // Pulses are counted from 1.
  shows: Duration = 0s,
  last_polarity: Polarity = :positive,
  pulses: Int = 0,
}

TowerMotor is Motor {
  fn pulse(edit self, polarity: Polarity) -> Outcome {
    @pulses += 1
    if polarity != @last_polarity {
      @last_polarity = polarity
      @shows += 1m
    } else if not @confirms_repeats {
      return :unconfirmed
    }

    if @lost_confirmations.has(@pulses) { :unconfirmed } else { :confirmed }
  }
}

fn tick_minutes(edit driver: Driver<3>, edit motor: TowerMotor, minutes: Int) {
  with Motor = edit motor {
    for _ in 0..minutes { driver.tick(1m) }
  }
}

test "a motor that confirms the repeats that it ignores gets over a lost confirmation" {
  var driver = Driver<3>.new(noon), motor = TowerMotor { lost_confirmations: [5] }
  tick_minutes(edit driver, edit motor, 10)
  expect motor.pulses == 11 and motor.shows == 10m and driver.pulses_owed() == 0
}

test "such a motor gets over any lost confirmations" (is_lost: [Bool; 20]) {
  var driver = Driver<3>.new(noon), motor = TowerMotor {}
  for i in 0..20 {
    if is_lost[i] { motor.lost_confirmations.push(i + 1) }
  }

  tick_minutes(edit driver, edit motor, 21)
  expect motor.shows == 21m and driver.pulses_owed() == 0
  expect motor.pulses == 21 + motor.lost_confirmations.size
}

test "a motor that only confirms when the hands move stops at a lost confirmation" {
  var driver = Driver<3>.new(noon)
  var motor = TowerMotor { confirms_repeats: false, lost_confirmations: [5] }
  tick_minutes(edit driver, edit motor, 2 * 1440)
  expect motor.shows == 5m and driver.pulses_owed() > 0
}

// Turns the hands without the motor, and tells the driver what they then show.
fn turn_hands(edit driver: Driver<3>, edit motor: TowerMotor, steps: Int) {
  motor.shows += steps * 1m
  driver.tell_hands(motor.shows)
}

test "hands that were turned an odd number of steps stay a step slow until they get one more" {
  var driver = Driver<3>.new(noon), motor = TowerMotor {}
  turn_hands(edit driver, edit motor, 5)
  tick_minutes(edit driver, edit motor, 10)
  expect motor.shows == 9m

  (steps, shows) = each((0, 19m), (1, 20m))
  turn_hands(edit driver, edit motor, steps)
  tick_minutes(edit driver, edit motor, 10)
  expect motor.shows == shows and driver.pulses_owed() == 0
}

data Turn { steps: i8, minutes_after: u8 }

test "hands that were turned an even number of steps in all come right" (turns: List<Turn>) {
  var driver = Driver<3>.new(noon), motor = TowerMotor {}
  for turn in turns {
    turn_hands(edit driver, edit motor, turn.steps)
    tick_minutes(edit driver, edit motor, turn.minutes_after)
  }

  if turns.sum(turn => Int(turn.steps)) % 2 != 0 { turn_hands(edit driver, edit motor, 1) }

  tick_minutes(edit driver, edit motor, 61)  // They may have to wait for an hour.
  expect (noon + motor.shows - driver.now()) % 12h == 0s and driver.pulses_owed() == 0
}
