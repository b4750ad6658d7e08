test "dragging the band to the right tunes lower, by just as much as it moved" {
  var tuning = Tuning { hz: 6_100_000, span: 40_000 }
  tuning.slide(0.25)
  expect tuning.hz == 6_090_000
  expect tuning.across(6_100_000) == 0.75
  expect tuning.column(6_100_000, 1000) == 750
}

test "no gesture can lose the band, and zooming never changes the station" (
  tuning: Tuning,
  by: F64,
) {
  var moved = tuning
  moved.zoom(by)
  expect moved.hz == tuning.hz
  moved.slide(by)
  expect not moved.marks(8).is_empty()
}

test "zoomed right out, the band fills the picture and the needle is on its own frequency" (
  hz: Hz,
) {
  var tuning = Tuning { hz, span: 120_000 }
  tuning.zoom(0.0)
  expect (tuning.across(lowest_hz), tuning.across(highest_hz)) == (1.0 / 32.0, 31.0 / 32.0)
  expect tuning.hz == hz and tuning.hz_at(tuning.across(hz)) == hz
}

test "the scale has round marks, and none beyond the band" {
  expect Tuning { hz: 6_003_000, span: 40_000 }.marks(4) == [6_000_000, 6_010_000, 6_020_000]
}

expect khz_text(6_164_960) == "6,165.0"
expect khz_text(6_012_340) == "6,012.3"
