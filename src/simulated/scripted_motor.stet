// A motor whose faults are chosen in advance, so that a test or a proof can try all of them. It
// does just what motor.stet asks of a motor, and shares no code with the Dial.

import ../../motor { Motor, Outcome, Polarity }

pub type Fate = works | loses_pulse | loses_confirmation

// Its pulses meet the fates in turn, and work once those run out. The position is the step that
// the hands really show, counted from twelve.
pub data ScriptedMotor {
  fates: List<Fate>,
  position: Int,
  steps_per_turn: Int = 720,
  pulses: Int = 0,
}

pub ScriptedMotor is Motor {
  fn pulse(edit self, polarity: Polarity) -> Outcome {
    fate = @fates.get(@pulses) else Fate.works
    @pulses += 1
    is_at_even_step = @position % 2 == 0
    if (polarity is :negative) == is_at_even_step and fate is not :loses_pulse {
      @position = if @position + 1 == @steps_per_turn { 0 } else { @position + 1 }
    }

    if fate is :works { :confirmed } else { :unconfirmed }
  }
}
