test "a label goes under its place, unless a dot or an earlier label is there" {
  here = Spot { x: 0, y: 0 }
  expect place([here], []) == [Spot { x: 0, y: 50 }]
  expect place([here], [Spot { x: 20, y: 80 }]) == [Spot { x: -100, y: 0 }]
  expect place([here, here], []) == [Spot { x: 0, y: 50 }, Spot { x: 125, y: -80 }]
}

test "only the first label may hide a dot" {
  here = Spot { x: 0, y: 0 }
  dots = offsets.map(((x, y)) => Spot { x, y })
  expect place([here, here], dots) == [some(Spot { x: 0, y: 50 }), none]
}

test "in a crowd, the last labels are left out" {
  labels = place(List.filled(20, Spot { x: 1000, y: 0 }), [])
  expect labels[0] is not none and labels[19] is none
}
