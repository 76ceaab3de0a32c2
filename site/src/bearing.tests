test "bearings wrap around north" {
  expect Bearing(360) == Bearing(0) and Bearing(-1) == Bearing(359)
  expect Bearing(359).gap(Bearing(1)) == 2 and Bearing(1).gap(Bearing(359)) == 2
  expect Bearing(359).turn_to(Bearing(1)) == 2 and Bearing(1).turn_to(Bearing(359)) == -2
  expect Bearing(270).opposite() == Bearing(90)
}

test "a half turn counts as clockwise from either side" {
  expect Bearing(10).turn_to(Bearing(190)) == 180 and Bearing(190).turn_to(Bearing(10)) == 180
}

test "east is least and west is best" {
  expect Bearing(100).to_magnetic(12) == Bearing(88)
  expect Bearing(100).to_magnetic(-12) == Bearing(112)
  expect Bearing(5).to_magnetic(12) == Bearing(353)
  expect Bearing(355).to_magnetic(-12) == Bearing(7)
}

test "a canoe that follows the needle goes toward magnetic north" {
  expect Bearing(0).to_true(15) == Bearing(15) and Bearing(0).to_true(-15) == Bearing(345)
}

expect Bearing(7).label() == "007°"
