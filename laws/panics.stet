// The law that nothing can crash a driver.

part of proved

// A motor that gives every pulse the same answer, and can't panic.
pub data SteadyMotor { outcome: Outcome }

SteadyMotor is Motor {
  fn pulse(self, _polarity: Polarity) -> Outcome { @outcome }
}

// No start, zone, tick, report or reading can crash a driver, whatever state it's in. This is
// generic so that the claims on `new` and `tick` are proved for more numbers of references than the
// other laws use.
pub fn no_call_panics<n>(
  edit driver: Driver<n>,
  start: Moment,
  settings: Settings,
  elapsed: Duration,
  reports: [Span?; n],
  shows: Duration,
  motor: SteadyMotor,
) {
  claim never panics

  _ = Driver<n>.new(start, settings)
  _ = (driver.now(), driver.lag(), driver.trim_ppb(), driver.pulses_owed())
  _ = (driver.offset(), driver.hands_show(), driver.waiting_ahead())
  _ = driver.poll(reports)
  with Motor = motor {
    driver.tick(elapsed) catch _ {}
  }

  driver.tell_hands(shows)
}
