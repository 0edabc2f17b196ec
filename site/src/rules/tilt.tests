test "bricks lift their own side fully, the far side not at all, and those between by half" {
  tilt = Tilt { bricks: 2, side: 3 }
  expect [18, 54, 0, 36, 30].map(bearing => tilt.rise_at(bearing)) == [100, 0, 50, 50, 75]
}

test "the wall rises as a tipped circle does" (tilt: Tilt, bearing: Bearing) {
  angle = (F64(bearing) * 5.0 - F64(tilt.side) * 30.0).to_radians()
  expect F64(tilt.rise_at(bearing)).is_near(F64(tilt.bricks) * 25.0 * (1.0 + angle.cos()), 0.6)
}

// Averages the depth over a fine grid of points on the floor, which gives liters.
fn liters_by_grid(lift: F64, level: F64) -> F64 {
  var total = 0.0, points = 0.0
  for column in 0..100 {
    for row in 0..100 {
      (x, y) = ((F64(column) + 0.5) / 100.0, (F64(row) + 0.5) / 100.0)
      if (x - 0.5).hypot(y - 0.5) > 0.5 { continue }
      total += max(0.0, level - lift * x)
      points += 1.0
    }
  }

  total / points
}

test "the volume is that of a tipped cylinder" (tilt: Tilt, level: Level) {
  liters = liters_by_grid(F64(tilt.bricks) * 50.0, F64(level))
  expect (F64(tilt.volume_at(level)) / 1000.0).is_near(liters, 0.1)
}
