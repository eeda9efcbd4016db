// Checks a driver's pulses against plain models, which share no code with it.

import ../motor { Motor, Polarity }
import ../src/simulated/scripted_motor { Fate, ScriptedMotor }
import ../townclock { Driver, Settings, Span, Zone, has_same_clock }
import ./helpers { CountingMotor, london, sydney, utc }

// The rules for the hands, in whole minutes. It finds each distance by walking round the dial.
data HandsModel { step: Int, shows: Int, has_unconfirmed: Bool = false }

fn HandsModel.minutes_between(self, from: Int, to: Int) -> Int {
  var minutes = 0
  while (from + minutes - to).floor_mod(720) != 0 { minutes += @step }
  minutes
}

// Returns the pulses that are owed, and how many minutes ahead the hands are waiting.
fn HandsModel.status(self, right: Int) -> (Int, Int) {
  repeats = Int(@has_unconfirmed)
  from = @shows + repeats * @step
  ahead = @minutes_between(right, from)
  if ahead <= 60 { (repeats, ahead) } else { (repeats + @minutes_between(from, right) / @step, 0) }
}

// Decides afresh after each pulse, and returns those that it sent.
fn HandsModel.tick(edit self, right: Int, fails_at: Int) -> List<Polarity> {
  var sent = List<Polarity>()
  while @status(right).0 > 0 {
    sent.push(if (@shows / @step + 1) % 2 == 0 { :positive } else { :negative })
    @has_unconfirmed = sent.size == fails_at
    if @has_unconfirmed { break }
    @shows = (@shows + @step) % 720
  }

  sent
}

fn minute_on_dial(micros: Int, step: Int) -> Int {
  micros.floor_div(step * 60_000_000).floor_mod(720 / step) * step
}

type Few = Int where 0 <= it <= 4

type Action =
  | tick(seconds: u16, fails_at: Few, moves_anyway: Bool)
  | poll(lie_ms: i16?)
  | move_and_tell(minutes: i16)

// A plain clock runs beside it, in UTC with a good motor, and has to keep the very same time.
test "the hands follow the model, and never affect the time" (actions: List<Action>) {
  step = each(5, 12, 60)
  (zone, start) = each(
    (london, utc("2027-03-27T23:58")),
    (london, utc("2027-10-31T00:58")),
    (Zone { ..sydney, standard_offset: -3h - 31m }, utc("1969-12-31T23:58")),
  )

  var driver = Driver<1>.new(start, Settings { step: step * 1m, zone })
  var plain = Driver<1>.new(start, Settings { step: 1h })
  var model = HandsModel {
    step,
    shows: minute_on_dial((start + zone.offset_at(start)).micros(), step),
  }

  var motor = ScriptedMotor { fates: [], position: model.shows / step, steps_per_turn: 720 / step }
  for action in actions {
    var fault = 0, seen = 0
    match action {
      :tick(seconds, fails_at, moves_anyway) => {
        with Motor = CountingMotor {} { plain.tick(Int(seconds) * 1s) }
        (fault, seen) = (fails_at, Motor.pulse.calls.size)
        motor.fates = List.filled(motor.pulses + max(fails_at - 1, 0), Fate.works)
        if fails_at > 0 {
          motor.fates.push(if moves_anyway { :loses_confirmation } else { :loses_pulse })
        }

        with Motor = edit motor { driver.tick(Int(seconds) * 1s) }
      }
      :poll(lie_ms) => {
        reports = [lie_ms.map(ms => Span.around(plain.now() + Int(ms) * 1ms, 10ms))]
        expect driver.poll(reports) == plain.poll(reports)
      }
      :move_and_tell(minutes) => {
        driver.tell_hands(Int(minutes) * 1m)
        model = HandsModel { step, shows: minute_on_dial(Int(minutes) * 60_000_000, step) }
        motor.position = model.shows / step
      }
    }

    right = minute_on_dial((plain.now() + zone.offset_at(plain.now())).micros(), step)
    if action is :tick(..) {
      expect Motor.pulse.calls[seen..].map(call => call.args.polarity) == model.tick(right, fault)
    }

    (owed, ahead) = model.status(right)
    expect driver.hands_show() == model.shows * 1m
    expect driver.pulses_owed() == owed and driver.waiting_ahead() == ahead * 1m
    expect owed > 0 or (motor.position * step - right).floor_mod(720) == ahead
    expect has_same_clock(driver, plain)
  }
}

// Such a clock never waits or skips a turn, so a count of the steps since 1970 is model enough.
test "a clock in UTC that's under eleven hours behind gets one pulse for each step" (
  start_second: i32,
  ticks: List<(u16, Few)>,
) {
  step = each(90s, 20m, 1h)
  start = Moment.from_seconds(start_second)
  var driver = Driver<1>.new(start, Settings { step })
  var confirmed = start.micros().floor_div(step.micros()), expected = List<Polarity>()
  for (seconds, good_pulses) in ticks {
    elapsed = Int(seconds) * 1s
    due = (driver.now() + elapsed).micros().floor_div(step.micros())
    if (due - confirmed) * step >= 11h { continue }

    with Motor = ScriptedMotor {
      fates: List.filled(good_pulses, Fate.works) + [Fate.loses_pulse],
      position: 0,
    } {
      driver.tick(elapsed)
    }

    for sent in 0..due - confirmed {
      expected.push(if (confirmed + 1) % 2 == 0 { :positive } else { :negative })
      if sent == good_pulses { break }
      confirmed += 1
    }

    expect driver.pulses_owed() == due - confirmed
  }

  expect Motor.pulse.calls.map(call => call.args.polarity) == expected
}
