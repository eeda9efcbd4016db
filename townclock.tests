import ./motor { Motor, Polarity }
import ./dial { Dial }
import ./src/simulated/scripted_motor { Fate, ScriptedMotor }
import ./tests/helpers { CountingMotor, forever, noon, preferring, says, utc }

with Motor = Dial.new(noon, 1m)

// These two are for the files in tests/, which can't see a driver's fields.
pub fn has_same_clock<n>(driver: Driver<n>, other: Driver<n>) -> Bool {
  driver.clock == other.clock
}

pub fn without_preference<n>(driver: Driver<n>) -> Driver<n> {
  Driver<n> { ..driver, prefers_first: false }
}

test "the clock follows the majority, and the hands follow the clock" {
  var driver = Driver<3>.new(noon)
  agreement = driver.poll([says(noon + 2s), says(noon - 1h), says(noon + 2s)])
  expect agreement.verdicts == [Verdict.accepted, :rejected, :accepted]
  expect driver.now() == noon and driver.lag() == 2s

  // The oscillator hasn't counted a minute yet, but the reported time has.
  driver.tick(59.95s)
  expect driver.now() == noon + 60_009_950us and Motor.shows == noon + 1m

  driver.tick(1h)
  expect driver.now() == noon + 1h + 61.95s and Motor.steps_taken == 61
  expect driver.lag() == 0s and driver.pulses_owed() == 0
}

test "a fast clock has a negative lag, which shrinks as the clock runs slow" {
  var driver = Driver<1>.new(noon)
  _ = driver.poll([says(noon - 2s)])
  expect driver.lag() == -2s

  driver.tick(500s)
  expect driver.now() == noon + 499.5s and driver.lag() == -1.5s
  driver.tick(1h)
  expect driver.now() == noon + 1h + 498s and driver.lag() == 0s
}

test "a step has to divide an hour" {
  for step in [7s, 0s, -1m, 40m, 2h, 1h + 1us] { expect Step.of(step) is none }
  for step in [1us, 1.5s, 1m, 20m, 1h] { expect Step.of(step) == step }
}

test "a liar who stretches the span can't pull a right clock toward its middle" {
  var driver = Driver<3>.new(noon)
  agreement = driver.poll([says(noon), Span.around(noon, 1h), says(noon + 59m)])
  expect agreement.span == Span { earliest: noon - 10ms, latest: noon + 59m + 10ms }
  expect driver.lag() == 0s
}

test "a jammed motor doesn't hold up the time, and the hands catch up afterward" {
  var driver = Driver<1>.new(noon)
  Motor.pulse.answer_next(:unconfirmed)
  driver.tick(10m)
  expect driver.now() == noon + 10m and driver.pulses_owed() == 10

  driver.tick(0s)
  expect Motor.shows == noon + 10m and driver.pulses_owed() == 0
}

test "a pulse is owed from the moment that its step begins until it's confirmed" {
  var driver = Driver<1>.new(noon + 59s)
  driver.tick(1s - 1us)
  expect driver.pulses_owed() == 0 and Motor.pulse never called

  Motor.pulse.answer_next(:unconfirmed)
  driver.tick(1us)
  expect driver.pulses_owed() == 1
  driver.tick(0s)
  expect driver.pulses_owed() == 0 and Motor.shows == noon + 1m
}

test "a long tick sends no whole turn, and nothing if that leaves the hands just ahead" {
  (elapsed, pulses, ahead) =
    each((11h - 1m, 659, 0s), (11h, 0, 1h), (12h, 0, 0s), (240h + 5m, 5, 0s), (24h - 1us, 0, 1m))
  var driver = Driver<1>.new(noon)
  driver.tick(elapsed)
  expect Motor.pulse.calls.size == pulses and driver.hands_show() == pulses * 1m
  expect driver.pulses_owed() == 0 and driver.waiting_ahead() == ahead
}

test "hands that jam for over eleven hours get their unconfirmed pulse, and then wait" {
  var driver = Driver<1>.new(noon)
  for minute in 1..11 * 60 + 30 {
    Motor.pulse.answer_next(:unconfirmed)
    driver.tick(1m)
    expect Motor.pulse.calls.size == minute and driver.hands_show() == 0s
    if minute == 660 {
      expect driver.pulses_owed() == 660 and driver.waiting_ahead() == 0s
    }

    if minute == 661 {
      expect driver.pulses_owed() == 1 and driver.waiting_ahead() == 1h
    }
  }

  driver.tick(1m)
  expect Motor.pulse.calls.map(call => call.args.polarity) == List.filled(690, Polarity.negative)
  expect Motor.past_twelve() == 1m and driver.hands_show() == 1m
  expect driver.pulses_owed() == 0 and driver.waiting_ahead() == 31m
}

test "telling the driver replaces its count, and the next tick acts on it" {
  var driver = Driver<1>.new(noon)
  driver.tell_hands(1h)
  expect driver.pulses_owed() == 0 and driver.waiting_ahead() == 1h and driver.now() == noon
  driver.tick(0s)

  driver.tell_hands(16h + 37m + 45s)
  expect driver.hands_show() == 4h + 37m and driver.pulses_owed() == 443 and driver.now() == noon

  driver.tell_hands(1h + 1m)
  expect Motor.pulse never called

  var dial = Dial.new(noon + 1h + 1m, 1m)
  with Motor = edit dial { driver.tick(0s) }
  expect Motor.pulse.calls.size == 659 and dial.past_twelve() == 0s and driver.now() == noon
}

test "a reading that was stored just before an unconfirmed step still puts the hands right" {
  var driver = Driver<1>.new(noon), dial = Dial.new(noon + 9h + 15m, 1m)
  driver.tell_hands(9h + 14m)
  with Motor = edit dial { driver.tick(0s) }
  expect Motor.pulse.calls.size == 166 and dial.steps_taken == 165
  expect dial.past_twelve() == 0s and driver.hands_show() == 0s
}

test "telling the driver forgets an unconfirmed pulse" {
  var driver = Driver<1>.new(noon)
  Motor.pulse.answer_next(:unconfirmed)
  driver.tick(1m)
  driver.tell_hands(5m)
  expect driver.pulses_owed() == 0 and driver.waiting_ahead() == 4m

  driver.tick(0s)
  expect Motor.pulse.calls.size == 1
}

test "a reading of any size or sign is taken round the dial" {
  // On the dial, `forever` is 9:30:06.
  (told, shows) = each((12h, 0s), (-1us, 11h + 59m), (forever, 9h + 30m), (-forever, 2h + 29m))
  var driver = Driver<1>.new(noon)
  driver.tell_hands(told)
  expect driver.hands_show() == shows
}

test "the settings choose the limits and the step" with Motor = Dial.new(noon, 1s) {
  var driver = Driver<1>.new(noon, Settings { slew_limit: 100_000, drift_limit: 0, step: 1s })
  driver.tick(1m)
  _ = driver.poll([says(noon + 60.02s)])
  expect driver.trim_ppb() == 0

  _ = driver.poll([says(noon + 1h)])
  driver.tick(100s)
  expect driver.now() == noon + 170s and Motor.steps_taken == 170
}

test "a refused tick sends nothing" {
  var driver = Driver<1>.new(noon)
  expect driver.tick(-1s) fails :negative
  expect driver.now() == noon and Motor.pulse never called
}

// This only compiles for a type that neither owns nor borrows memory.
fn plain_copy<T: Plain>(value: T) -> T { value }

test "a driver has nowhere to grow" {
  driver = Driver<5>.new(noon)
  expect plain_copy(driver) == driver
}

const london = Zone {
  summer_time: SummerTime {
    begins: Change { month: 3, week: :last, weekday: :sunday, at: 1h },
    ends: Change { month: 10, week: :last, weekday: :sunday, at: 1h },
  },
}

const sydney = Zone {
  standard_offset: 10h,
  summer_time: SummerTime {
    begins: Change { month: 10, week: :first, weekday: :sunday, at: 2h },
    ends: Change { month: 4, week: :first, weekday: :sunday, at: 2h },
  },
}

test "the hands go forward an hour at the moment that summer time begins" {
  start = utc("2027-03-28T00:59")
  var driver = Driver<1>.new(start, Settings { zone: london }), dial = Dial.new(start, 1m)
  expect driver.hands_show() == 59m
  with Motor = edit dial { driver.tick(1m - 1us) }
  expect Motor.pulse never called and driver.offset() == 0s

  with Motor = edit dial { driver.tick(1us) }
  expect Motor.pulse.calls.size == 61 and Motor.pulse.calls[0].args.polarity is :positive
  expect driver.hands_show() == 2h and dial.past_twelve() == 2h
  expect driver.offset() == 1h and driver.now() == start + 1m
}

test "the hands wait for an hour when summer time ends" {
  start = utc("2027-10-31T00:59")
  var driver = Driver<1>.new(start, Settings { zone: london }), dial = Dial.new(start + 1h, 1m)
  for minutes_ahead in reverse 0..60 {
    expect driver.hands_show() == 1h + 59m
    with Motor = edit dial { driver.tick(1m) }
    expect Motor.pulse never called
    expect driver.pulses_owed() == 0 and driver.waiting_ahead() == minutes_ahead * 1m
  }

  with Motor = edit dial { driver.tick(1m) }
  expect Motor.pulse.calls.map(call => call.args.polarity) == [:positive]
  expect driver.hands_show() == 2h and dial.past_twelve() == 2h
}

test "an unconfirmed pulse is repeated even if the hands are then to wait" {
  var driver = Driver<1>.new(utc("2027-10-31T00:58"), Settings { zone: london })
  var motor = ScriptedMotor { fates: [each(Fate.loses_pulse, :loses_confirmation)], position: 118 }
  with Motor = edit motor { driver.tick(1m) }
  expect driver.hands_show() == 1h + 58m and driver.pulses_owed() == 1

  with Motor = edit motor { driver.tick(1m) }
  expect Motor.pulse.calls.map(call => call.args.polarity) == [:negative, :negative]
  expect motor.position == 119 and driver.hands_show() == 1h + 59m
  expect driver.pulses_owed() == 0 and driver.waiting_ahead() == 59m
}

test "summer time may span the new year" {
  var driver = Driver<1>.new(noon, Settings { zone: sydney }), dial = Dial.new(noon + 11h, 1m)
  expect driver.hands_show() == 11h and driver.offset() == 11h
  for (change, before, after) in [("2027-04-03T16:00", 11h, 10h), ("2027-10-02T16:00", 10h, 11h)] {
    with Motor = edit dial { driver.tick(utc(change) - 1us - driver.now()) }
    expect driver.offset() == before
    with Motor = edit dial { driver.tick(1us) }
    expect driver.offset() == after
  }
}

test "steps are counted from twelve on the dial, whatever the offset" {
  kathmandu = Zone { standard_offset: 5h + 45m }
  (step, shows) = each((1m, 5h + 45m), (30m, 5h + 30m), (1h, 5h))
  var driver = Driver<1>.new(noon, Settings { step, zone: kathmandu })
  var dial = Dial.new(driver.now() + driver.offset(), step)
  expect driver.hands_show() == shows and dial.past_twelve() == shows

  with Motor = edit dial { driver.tick(shows + step - (5h + 45m)) }
  expect Motor.pulse.calls.map(call => call.args.polarity) == [:positive]
  expect dial.past_twelve() == shows + step
}

test "a year in London has a pulse for each minute, and the hands are wrong for 59 of them" {
  set_time_limit(120s)
  var driver = Driver<1>.new(utc("2027-01-01T00:00"), Settings { zone: london })
  var motor = CountingMotor {}, wrong = 0
  (begins, ends) = (utc("2027-03-28T01:00"), utc("2027-10-31T01:00"))
  for minute in 1..=365 * 1440 {
    with Motor = edit motor { driver.tick(1m) }
    local_minute = minute + if begins <= driver.now() < ends { 60 } else { 0 }
    wrong += Int(motor.pulses % 720 != local_minute % 720)
  }

  expect motor.pulses == 525_600 and wrong == 59
}

test "the hands show local time at either end of time" {
  standard_offset = each(-12h, 14h)
  start = each(Moment.epoch() - forever, Moment.epoch() + forever - 2m)
  var driver = Driver<1>.new(start, Settings { zone: Zone { ..sydney, standard_offset } })
  var motor = CountingMotor {}
  with Motor = edit motor { driver.tick(2m) }
  local_minute = (driver.now().micros() + driver.offset().micros()).floor_div(60_000_000)
  expect motor.pulses == 2 and driver.hands_show() == local_minute.floor_mod(720) * 1m
}

// The rules for the hands, in whole minutes. It finds each distance by walking round the dial.
data Model { step: Int, shows: Int, has_unconfirmed: Bool = false }

fn Model.minutes_between(self, from: Int, to: Int) -> Int {
  var minutes = 0
  while (from + minutes - to).floor_mod(720) != 0 { minutes += @step }
  minutes
}

// Returns the pulses that are owed, and how many minutes ahead the hands are waiting.
fn Model.status(self, right: Int) -> (Int, Int) {
  repeats = Int(@has_unconfirmed)
  from = @shows + repeats * @step
  ahead = @minutes_between(right, from)
  if ahead <= 60 { (repeats, ahead) } else { (repeats + @minutes_between(from, right) / @step, 0) }
}

// Decides afresh after each pulse, and returns those that it sent.
fn Model.tick(edit self, right: Int, fails_at: Int) -> List<Polarity> {
  var sent = List<Polarity>()
  while @status(right).0 > 0 {
    sent.push(if (@shows / @step + 1) % 2 == 0 { :positive } else { :negative })
    @has_unconfirmed = sent.size == fails_at
    if @has_unconfirmed { break }
    @shows = (@shows + @step) % 720
  }

  sent
}

fn minute_on_dial(micros: Int, step: Int) -> Int {
  micros.floor_div(step * 60_000_000).floor_mod(720 / step) * step
}

type Few = Int where 0 <= it <= 4

type Action =
  | tick(seconds: u16, fails_at: Few, moves_anyway: Bool)
  | poll(lie_ms: i16?)
  | move_and_tell(minutes: i16)

// A plain clock runs beside it, in UTC with a good motor, and has to keep the very same time.
test "the hands follow the model, and never affect the time" (actions: List<Action>) {
  step = each(5, 12, 60)
  (zone, start) = each(
    (london, utc("2027-03-27T23:58")),
    (london, utc("2027-10-31T00:58")),
    (Zone { ..sydney, standard_offset: -3h - 31m }, utc("1969-12-31T23:58")),
  )

  var driver = Driver<1>.new(start, Settings { step: step * 1m, zone })
  var plain = Driver<1>.new(start, Settings { step: 1h })
  var model = Model { step, shows: minute_on_dial((start + zone.offset_at(start)).micros(), step) }
  var motor = ScriptedMotor { fates: [], position: model.shows / step, steps_per_turn: 720 / step }
  for action in actions {
    var fault = 0, seen = 0
    match action {
      :tick(seconds, fails_at, moves_anyway) => {
        with Motor = CountingMotor {} { plain.tick(Int(seconds) * 1s) }
        (fault, seen) = (fails_at, Motor.pulse.calls.size)
        motor.fates = List.filled(motor.pulses + max(fails_at - 1, 0), Fate.works)
        if fails_at > 0 {
          motor.fates.push(if moves_anyway { :loses_confirmation } else { :loses_pulse })
        }

        with Motor = edit motor { driver.tick(Int(seconds) * 1s) }
      }
      :poll(lie_ms) => {
        reports = [lie_ms.map(ms => Span.around(plain.now() + Int(ms) * 1ms, 10ms))]
        expect driver.poll(reports) == plain.poll(reports)
      }
      :move_and_tell(minutes) => {
        driver.tell_hands(Int(minutes) * 1m)
        model = Model { step, shows: minute_on_dial(Int(minutes) * 60_000_000, step) }
        motor.position = model.shows / step
      }
    }

    right = minute_on_dial((plain.now() + zone.offset_at(plain.now())).micros(), step)
    if action is :tick(..) {
      expect Motor.pulse.calls[seen..].map(call => call.args.polarity) == model.tick(right, fault)
    }

    (owed, ahead) = model.status(right)
    expect driver.hands_show() == model.shows * 1m
    expect driver.pulses_owed() == owed and driver.waiting_ahead() == ahead * 1m
    expect owed > 0 or (motor.position * step - right).floor_mod(720) == ahead
    expect has_same_clock(driver, plain)
  }
}

// The driver used to count steps from 1970, with no dial, and never waited.
test "a clock in UTC that's under eleven hours behind gets the pulses that it always did" (
  start_second: i32,
  ticks: List<(u16, Few)>,
) {
  step = each(90s, 20m, 1h)
  start = Moment.from_seconds(start_second)
  var driver = Driver<1>.new(start, Settings { step })
  var confirmed = start.micros().floor_div(step.micros()), expected = List<Polarity>()
  for (seconds, good_pulses) in ticks {
    elapsed = Int(seconds) * 1s
    due = (driver.now() + elapsed).micros().floor_div(step.micros())
    if (due - confirmed) * step >= 11h { continue }

    with Motor = ScriptedMotor {
      fates: List.filled(good_pulses, Fate.works) + [Fate.loses_pulse],
      position: 0,
    } {
      driver.tick(elapsed)
    }

    for sent in 0..due - confirmed {
      expected.push(if (confirmed + 1) % 2 == 0 { :positive } else { :negative })
      if sent == good_pulses { break }
      confirmed += 1
    }

    expect driver.pulses_owed() == due - confirmed
  }

  expect Motor.pulse.calls.map(call => call.args.polarity) == expected
}
