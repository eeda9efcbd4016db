// Simulated hands, and the motor behind them.

pub module

import random
import ./motor { Motor, Outcome, Polarity, Step }

pub type Dial {
  // Unlike a real dial, this counts whole turns, so that a test can see a wasted one.
  pub readonly shows: Moment,
  pub readonly steps_taken: Int = 0,

  // The chance that a pulse is unconfirmed. About half of those move the hands even so.
  pub fault_chance: F64 = 0.0,
  step: Step,
  position: Int,  // In steps since 1970. `shows` can't hold a step that's before the first Moment.
  last_polarity: Polarity,
  rng: random.Rng,
}

// Returns hands that were set to `start`, rounded down to a whole step. They know nothing of zones,
// so for hands that are right, pass `driver.now() + driver.offset()`.
pub fn Dial.new(start: Moment, step: Step, seed: Int = 0) -> Dial {
  position = start.micros().floor_div(step.micros())
  last_polarity: Polarity = if position % 2 == 0 { :positive } else { :negative }
  Dial { shows: start.round_down(step), step, position, last_polarity, rng: random.new(seed) }
}

// Returns what someone in the street would read, as a time past twelve.
pub fn Dial.past_twelve(self) -> Duration { @position.floor_mod(12h / @step) * @step }

pub Dial is Motor {
  fn pulse(edit self, polarity: Polarity) -> Outcome {
    is_faulty = @rng.chance(@fault_chance)
    is_lost = is_faulty and @rng.chance(0.5)
    if polarity != @last_polarity and not is_lost {
      @last_polarity = polarity
      @position += 1
      @shows = Moment.epoch() + @position * @step
      @steps_taken += 1
    }

    if is_faulty { :unconfirmed } else { :confirmed }
  }
}
