import ../world/ticks { at }

// Meridian Standard, on 6,150 kHz, is sending a pip of 1,000 Hz.
const pip = at(20, 0) - 25

fn pitches(tick: Int, needle: Hz) -> List<Int> {
  tones(Air.at(tick), needle).map(tone => tone.pitch).sorted()
}

test "a carrier's whistle falls as it's tuned in, and stops when the set locks on" {
  needles: List<Hz> = [6_146_000, 6_147_000, 6_149_749, 6_149_750, 6_150_250, 6_150_600]
  expect needles.map(needle => pitches(pip - 1, needle)) == [[], [3000], [251], [], [], [600]]
}

test "a sound has its true pitch only when the set is locked on" {
  expect pitches(pip, 6_150_200) == [1000, 1000]
  expect pitches(pip, 6_150_300) == [300, 700, 1300]
}

test "the set can't lock on to a station that's off the air" {
  expect locked_station(Air.at(at(24, 0) - 1), 6_150_000) == 9
  expect locked_station(Air.at(at(24, 0)), 6_150_000) is none
}

test "the signal is strongest on the station" {
  now = Air.at(pip)
  expect signal(now, 6_150_000) > signal(now, 6_152_000) > signal(now, 6_145_000)
}
