test "dice come up evenly" {
  rolls = List.filled_by(6000, i => Dice(1).at(i).below(6))
  face = each(0..6)
  expect 900 < rolls.count(roll => roll == face) < 1100
}

test "a drift stays between 0 and 1, and never jumps" (seed: Int, step: i32) {
  (here, next) = (Dice(seed).drift(step, 50), Dice(seed).drift(Int(step) + 1, 50))
  expect 0.0 <= here <= 1.0
  expect here.is_near(next, 0.03)
}
