test "cities are on land, and oceans aren't" {
  expect is_land(48.9, 2.3) and is_land(-15.8, -47.9) and is_land(67.0, -178.0)
  expect not is_land(30.0, -40.0) and not is_land(0.0, -150.0) and not is_land(35.0, 18.0)
}

test "land covers about three tenths of the globe" {
  share = F64(dots().size) * spacing * spacing / 41_253.0
  expect 0.27 < share < 0.31
}
