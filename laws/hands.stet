// The laws on the hands.

part of proved

// Whichever pulses and confirmations are lost, the hands really show what the driver says, or the
// next step if a pulse is owed. If none is, they show local time, or are waiting for it at most an
// hour ahead.
//
// Here, to tell the driver is to move the hands anywhere, or leave them be, and say truly what they
// show. The motor turns with them, which is the same as moving them an even number of steps without
// it.
pub fn hands_show_local_time(
  start: Moment,
  settings: Settings,
  calls: [Call],
  edit motor: ScriptedMotor,
) -> Driver<5> {
  spec step = settings.step.micros()
  proved require motor.steps_per_turn * step == 12h.micros()
  proved require motor.position * step
    == on_dial(start.micros() + settings.zone.offset_at(start).micros(), settings.step)

  claim motor.position * step == result.hands_show().micros()
    or (result.pulses_owed() > 0
      and motor.position * step == (result.hands_show().micros() + step).floor_mod(12h.micros()))

  claim if result.pulses_owed() == 0 {
    ahead = (motor.position * step - on_dial(result.local_micros(), settings.step)).floor_mod(
      12h.micros()
    )
    ahead <= 1h.micros() and ahead == result.waiting_ahead().micros()
  }

  // Memory stays fixed, from the start and through every pulse. This can't be claimed of a tick
  // alone, since the caller's motor may allocate.
  claim never allocates

  var driver = Driver<5>.new(start, settings)
  for call in calls {
    invariant driver.step() == settings.step
    invariant knows_hands(driver, motor)

    match call {
      // The rule holds even if a tick is refused.
      :tick(elapsed) => _ = try_tick(edit driver, elapsed, edit motor)
      :poll(reports) => _ = driver.poll(reports)
      :tell(shows) => {
        motor.position = shows.micros().floor_mod(12h.micros()) / settings.step.micros()
        driver.tell_hands(shows)
      }
    }
  }

  driver
}

// Says that the hands are at the last confirmed step, or at the next if a pulse is in doubt.
spec fn knows_hands(driver: Driver<5>, motor: ScriptedMotor) -> Bool {
  confirmed = driver.last_confirmed_step()
  next = if confirmed + 1 == motor.steps_per_turn { 0 } else { confirmed + 1 }

  motor.steps_per_turn == 12 * (1h / driver.step())
    and (motor.position == confirmed or (driver.is_in_doubt() and motor.position == next))
}

// Returns false if the tick is refused.
fn try_tick(edit driver: Driver<5>, elapsed: Duration, edit motor: ScriptedMotor) -> Bool {
  claim if knows_hands(old driver, old motor) { knows_hands(driver, motor) }

  with Motor = edit motor {
    driver.tick(elapsed) catch _ { return false }
  }

  true
}

// Two clocks that differ only in their zones, their steps, their motors and what they're told of
// their hands accept the same ticks, give the same verdicts, and keep the same time and rate.
pub fn hands_never_affect_time(
  start: Moment,
  settings: Settings,
  other_zone: Zone,
  other_step: Step,
  calls: [Call],
  edit motor: ScriptedMotor,
  edit other_motor: ScriptedMotor,
) -> Bool {
  claim result

  var driver = Driver<5>.new(start, settings)
  var twin = Driver<5>.new(start, Settings { ..settings, zone: other_zone, step: other_step })
  for call in calls {
    invariant driver.keeps_same_time(twin)

    match call {
      :tick(elapsed) => {
        if try_tick(edit driver, elapsed, edit motor)
            != try_tick(edit twin, elapsed, edit other_motor) {
          return false
        }
      }
      :poll(reports) => if driver.poll(reports) != twin.poll(reports) { return false }
      :tell(shows) => driver.tell_hands(shows)
    }
  }

  driver.now() == twin.now() and driver.lag() == twin.lag() and driver.trim_ppb() == twin.trim_ppb()
}
