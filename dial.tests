import ./tests/helpers { forever, noon }
import ./townclock { Driver, Settings }

// Other tests rely on these faults. With no lost confirmations, they couldn't meet a doubled pulse.
test "a faulty motor loses pulses and confirmations about equally often" {
  var dial = Dial.new(noon, 1m, each(0..4)), lost_pulses = 0, lost_confirmations = 0
  dial.fault_chance = 0.4
  for _ in 0..2000 {
    before = dial.steps_taken
    outcome = dial.pulse(if before % 2 == 0 { :negative } else { :positive })
    match (outcome, dial.steps_taken - before) {
      (:confirmed, 1) => {}
      (:unconfirmed, 0) => lost_pulses += 1
      (:unconfirmed, 1) => lost_confirmations += 1
      else => panic("a pulse was confirmed without moving the hands, or moved them too far")
    }
  }

  // Each should be 400, with a standard deviation of 18.
  expect 330 <= lost_pulses <= 470
  expect 330 <= lost_confirmations <= 470
  expect dial.shows == noon + dial.steps_taken * 1m
}

test "a repeated polarity is ignored, even if the first pulse went unconfirmed" {
  var dial = Dial.new(noon, 1m, each(0..4))
  dial.fault_chance = 1.0
  for _ in 0..50 { expect dial.pulse(:negative) == :unconfirmed }
  expect dial.shows == noon + 1m
}

fn outcomes(seed: Int) -> List<Outcome> {
  var dial = Dial.new(noon, 1m, seed)
  dial.fault_chance = 0.5
  List.filled_by(40, _ => dial.pulse(:negative))
}

test "the seed chooses the faults" {
  expect outcomes(1) == outcomes(1) and outcomes(1) != outcomes(2)
}

test "hands that start at the first Moment lose no step" {
  first = Moment.epoch() - forever
  var dial = Dial.new(first, 1h), driver = Driver<1>.new(first, Settings { step: 1h })
  with Motor = edit dial { driver.tick(2h) }
  expect dial.shows == driver.now().round_down(1h) and dial.steps_taken == 2
}

type Steps = Int where 0 <= it <= 5

test "any dial shows the reported time, rounded down" (start: Moment, step: Step, steps: Steps) {
  var dial = Dial.new(start, step), driver = Driver<1>.new(start, Settings { step })
  expect dial.shows == start.round_down(step)
  for _ in 0..steps {
    // A tick stops short at the last Moment.
    with Motor = edit dial { driver.tick(driver.now() + step - driver.now()) }
    expect dial.shows == driver.now().round_down(step)
  }

  expect dial.steps_taken
    == driver.now().micros().floor_div(step.micros()) - start.micros().floor_div(step.micros())
}

test "the dial reads as a time past twelve, on either side of 1970" {
  var dial = Dial.new(each(noon, Moment.epoch(), Moment.epoch() - 36h) - 30s, 1m)
  expect dial.past_twelve() == 11h + 59m
  _ = dial.pulse(:positive)
  expect dial.past_twelve() == 0s
}
