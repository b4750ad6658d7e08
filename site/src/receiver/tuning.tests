test "dragging the band to the right tunes lower, by just as much as it moved" {
  var tuning = Tuning { hz: 6_100_000, span: 40_000 }
  tuning.slide(0.25)
  expect tuning.hz == 6_090_000
  expect tuning.across(6_100_000) == 0.75
  expect tuning.column(6_100_000, 1000) == 750
}

test "no gesture can lose the band, and zooming never changes the station" (
  tuning: Tuning,
  by: F64,
) {
  var moved = tuning
  moved.zoom(by)
  expect moved.hz == tuning.hz
  moved.slide(by)
  expect not moved.marks(8).is_empty()
}

test "zoomed right out, the band fills the picture and the needle is on its own frequency" (
  hz: Hz,
) {
  var tuning = Tuning { hz, span: 120_000 }
  tuning.zoom(0.0)
  expect (tuning.across(lowest_hz), tuning.across(highest_hz)) == (1.0 / 32.0, 31.0 / 32.0)
  expect tuning.hz == hz and tuning.hz_at(tuning.across(hz)) == hz
}

test "the scale has round marks, and none beyond the band" {
  expect Tuning { hz: 6_003_000, span: 40_000 }.marks(4) == [6_000_000, 6_010_000, 6_020_000]
}

expect khz_text(6_164_960) == "6,165.0"
expect khz_text(6_012_340) == "6,012.3"

fn edges(tuning: Tuning) -> (Int, Int) { (tuning.hz_at(0.0), tuning.hz_at(1.0)) }

test "a held picture slides just as a free one does, and comes straight back from the band's end" (
  hz: Hz,
  span: Span,
) {
  var held = Tuning { hz, span, is_held: true }, free = Tuning { hz, span }
  (far, back) = each((100.0, -0.25), (-100.0, 0.25))
  held.slide(far)
  free.slide(far)
  expect edges(held) == edges(free) and held.hz == hz
  at_end = edges(held)
  held.slide(back)
  expect (edges(held) == at_end) == held.shows_all()
}

test "after Show all, a held picture zooms in on the middle of the band" (hz: Hz, aside: Aside) {
  var tuning = Tuning { hz, span: 120_000, is_held: true, aside }
  tuning.zoom(0.0)
  expect edges(tuning) == (5_990_000, 6_310_000)
  tuning.zoom(4.0)
  expect edges(tuning) == (6_110_000, 6_190_000)
}

test "the strip comes as soon as anything that can be heard is out of the picture" {
  side = each(1, -1)
  var tuning = Tuning { hz: 6_165_000, span: 120_000, is_held: true, aside: side * 56_000 }
  expect tuning.strip() is none
  tuning.aside += side
  expect tuning.strip().map(edges) == (6_161_000, 6_169_000)
}
