// A sine wave that moves smoothly from one tick's pitch and level to the next's.
import math { tau }

// `step` is the pitch in cycles a sample. The changes are for each sample too.
pub type Oscillator {
  pub readonly voice: Int,
  step: F64,
  step_change: F64 = 0.0,
  phase: F64 = 0.0,
  level: F64 = 0.0,
  goal: F64 = 0.0,
  level_change: F64 = 0.0,
}

pub fn Oscillator.new(voice: Int, step: F64) -> Oscillator { Oscillator { voice, step } }

pub fn Oscillator.is_released(self) -> Bool { @goal == 0.0 }

pub fn Oscillator.is_silent(self) -> Bool { @level == 0.0 and @is_released() }

// A small change of level takes all of `samples`, but a note starts or stops in a fifth of that.
pub fn Oscillator.aim(edit self, step: F64, level: F64, samples: F64) {
  is_sudden = level == 0.0 or level > 1.5 * @level
  @step_change = (step - @step) / samples
  @goal = level
  @level_change = (level - @level).abs() / (if is_sudden { samples / 5.0 } else { samples })
}

pub fn Oscillator.release(edit self, samples: F64) { @aim(@step, 0.0, samples) }

pub fn Oscillator.next(edit self) -> F64 {
  @level += (@goal - @level).clamp(-@level_change, @level_change)
  @step += @step_change
  @phase += @step
  if @phase >= 1.0 { @phase -= 1.0 }
  @level * (tau * @phase).sin()
}
