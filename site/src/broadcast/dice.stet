// Chance without memory. The same question always gets the same answer, so any moment of a
// broadcast can be worked out without playing through what came before it.

fn mix(value: u32) -> u32 {
  once = (value ^ (value >> 16)) *% 0x7feb352d
  twice = (once ^ (once >> 15)) *% 0x846ca68b
  twice ^ (twice >> 16)
}

pub type Dice { state: u32 }

pub fn Dice.new(seed: Int) -> Dice { Dice { state: mix(u32.wrap(seed)) } }

// Other dice, for one part of whatever these decide.
pub fn Dice.at(self, part: Int) -> Dice {
  Dice { state: mix(@state +% u32.wrap(part) *% 0x9e3779b9 +% 1) }
}

pub fn Dice.below(self, limit: Int) -> Int { Int(@state) % limit }

// A number from 0 up to 1.
pub fn Dice.fraction(self) -> F64 { F64(@state) / 4_294_967_296.0 }

pub fn Dice.pick<T: Copy>(self, choices: [T]) -> T { choices[@below(choices.size)] }

// Wanders smoothly between 0 and 1, heading somewhere new every `period` steps.
pub fn Dice.drift(self, step: Int, period: Int) -> F64 {
  leg = step.floor_div(period)
  (from, to) = (@at(leg).fraction(), @at(leg + 1).fraction())
  along = F64(step.floor_mod(period)) / F64(period)
  from + (to - from) * along * along * (3.0 - 2.0 * along)
}
