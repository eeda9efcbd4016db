// Checks that the hands come right if the motor and its owner do as they're asked, and what happens
// if they don't.

import ./townclock { Driver }

const noon = Moment.from_seconds(1_800_014_400)

// It starts at noon, and goes by the last polarity that moved it.
data TowerMotor {
  confirms_repeats: Bool = true,
  lost_confirmations: List<Int> = [],  // Pulses are counted from 1.
  shows: Duration = 0s,
  last_polarity: Polarity = :positive,
  pulses: Int = 0,
}

TowerMotor is Motor {
  fn pulse(edit self, polarity: Polarity) -> Outcome {
    @pulses += 1
    if polarity != @last_polarity {
      @last_polarity = polarity
      @shows += 1m
    } else if not @confirms_repeats {
      return :unconfirmed
    }

    if @lost_confirmations.has(@pulses) { :unconfirmed } else { :confirmed }
  }
}

fn tick_minutes(edit driver: Driver<3>, edit motor: TowerMotor, minutes: Int) {
  with Motor = edit motor {
    for _ in 0..minutes { driver.tick(1m) }
  }
}

test "a motor that confirms the repeats that it ignores gets over a lost confirmation" {
  var driver = Driver<3>.new(noon), motor = TowerMotor { lost_confirmations: [5] }
  tick_minutes(edit driver, edit motor, 10)
  expect motor.pulses == 11 and motor.shows == 10m and driver.pulses_owed() == 0
}

test "such a motor gets over any lost confirmations" (is_lost: [Bool; 20]) {
  var driver = Driver<3>.new(noon), motor = TowerMotor {}
  for i in 0..20 {
    if is_lost[i] { motor.lost_confirmations.push(i + 1) }
  }

  tick_minutes(edit driver, edit motor, 21)
  expect motor.shows == 21m and driver.pulses_owed() == 0
  expect motor.pulses == 21 + motor.lost_confirmations.size
}

test "a motor that only confirms when the hands move stops at a lost confirmation" {
  var driver = Driver<3>.new(noon)
  var motor = TowerMotor { confirms_repeats: false, lost_confirmations: [5] }
  tick_minutes(edit driver, edit motor, 2 * 1440)
  expect motor.shows == 5m and driver.pulses_owed() > 0
}
