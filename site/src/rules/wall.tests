test "a patch reaches twenty minutes and two centimeters each way" {
  patch = Spot { bearing: 30, height: 200 }
  expect covers(patch, Spot { bearing: 32, height: 220 })
  expect covers(patch, Spot { bearing: 28, height: 180 })
  expect not covers(patch, Spot { bearing: 33, height: 200 })
  expect not covers(patch, Spot { bearing: 30, height: 179 })
}

test "a patch reaches across 12 o'clock" {
  expect covers(Spot { bearing: 71, height: 100 }, Spot { bearing: 1, height: 100 })
  expect not covers(Spot { bearing: 71, height: 100 }, Spot { bearing: 2, height: 100 })
}

expect spot_near(-1, 0) == Spot { bearing: 71, height: 20 }
expect spot_near(72, 400) == Spot { bearing: 0, height: 380 }
