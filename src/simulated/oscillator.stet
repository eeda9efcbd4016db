// A simulated crystal. It was cut up to 60 ppm off, follows the day's and the year's temperature by
// 2 and 10 ppm, and wanders at random by about 1 ppm a day, up to 20 ppm.

import math { tau }
import random

pub type Oscillator {
  cut_ppm: F64,
  wander_ppm: F64 = 0.0,
  age: Duration = 0s,
  spare_micros: F64 = 0.0,  // The part of a microsecond that hasn't been counted yet.
  rng: random.Rng,
}

pub fn Oscillator.new(take rng: random.Rng) -> Oscillator {
  cut_ppm = (rng.float() * 2.0 - 1.0) * 60.0
  Oscillator { cut_ppm, rng }
}

// Returns how fast it's running now, in parts per million.
pub fn Oscillator.drift_ppm(self) -> F64 {
  days = in_days(@age)
  @cut_ppm + @wander_ppm + 2.0 * (tau * days).sin() + 10.0 * (tau * days / 365.0).sin()
}

// Returns what it counts while `elapsed` of true time goes by.
pub fn Oscillator.count(edit self, elapsed: Duration) -> Duration {
  require elapsed >= 0s

  gained = @spare_micros + @drift_ppm() * elapsed.float_seconds()
  whole = gained.floor()
  @spare_micros = gained - whole
  @age += elapsed
  @wander_ppm = (@wander_ppm + @rng.normal() * in_days(elapsed).sqrt()).clamp(-20.0, 20.0)
  elapsed + (whole.to_int() else panic("the drift is under 100 ppm, so it fits")) * 1us
}

fn in_days(length: Duration) -> F64 { length.float_seconds() / 86_400.0 }
