// Runs a driver beside the true time, on an oscillator whose drift is steady.

import ../townclock { Agreement, Driver, Settings, Span }
import ./helpers { noon }

// The oscillator is `ppm` fast, so at 50 it counts 60.003 s in a minute.
pub data Trial<n> { driver: Driver<n>, ppm: Int, truth: Moment = noon }

pub fn Trial.new<n>(
  ppm: Int = 0,
  starts_fast_by: Duration = 0s,
  settings: Settings = Settings {},
) -> Trial<n> {
  Trial { driver: Driver<n>.new(noon + starts_fast_by, settings), ppm }
}

// A round is a true minute, with a tick and then a poll. `reports_at` is given the true time.
pub fn Trial.run_round<n>(edit self, reports_at: fn(Moment) -> [Span?; n]) -> Agreement<n> {
  @wait(1m)
  @driver.poll(reports_at(@truth))
}

pub fn Trial.run_rounds<n>(edit self, count: Int, reports_at: fn(Moment) -> [Span?; n]) {
  for _ in 0..count { _ = @run_round(reports_at) }
}

// Lets true time go by, and ticks.
pub fn Trial.wait<n>(edit self, elapsed: Duration) {
  before = @counted()
  @truth += elapsed
  @driver.tick(@counted() - before)
}

// Polls references that all give the same report.
pub fn Trial.poll<n>(edit self, report: Span?) { _ = @driver.poll([report; n]) }

pub fn Trial.estimate<n>(self) -> Moment { @driver.now() + @driver.lag() }

pub fn Trial.time_error<n>(self) -> Duration { (@driver.now() - @truth).abs() }

pub fn Trial.rate_error_ppb<n>(self) -> Int { (@driver.trim_ppb() + @ppm * 1000).abs() }

// Returns what the oscillator has counted since noon.
fn Trial.counted<n>(self) -> Duration {
  micros = (@truth - noon).micros()
  (micros + Int(i128(micros) * @ppm / 1_000_000)) * 1us
}
