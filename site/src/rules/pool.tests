fn hole(bearing: Int, height: Int) -> Hole { Hole { spot: Spot { bearing, height }, size: :small } }

fn is_told(tilt: Tilt, holes: [Hole]) -> Bool { Pool.told_by(tilt, holes) is not none }

test "holes at one height are told apart only by a tilt that lifts one more than the other" {
  twins = [hole(18, 200), hole(54, 200)]
  expect not is_told(Tilt {}, twins)
  expect not is_told(Tilt { bricks: 3, side: 12 }, twins)
  expect is_told(Tilt { bricks: 1, side: 3 }, twins)
}

test "bends have to be two centimeters apart" {
  expect is_told(Tilt {}, [hole(0, 200), hole(30, 220)])
  expect not is_told(Tilt {}, [hole(0, 200), hole(30, 219)])
}

test "a tilt that lifts a hole too near the surface of a full pool doesn't tell" {
  expect is_told(Tilt { bricks: 2, side: 3 }, [hole(18, 280)])
  expect not is_told(Tilt { bricks: 2, side: 3 }, [hole(18, 281)])
}

test "holes that one patch could cover are refused" {
  expect not is_told(Tilt {}, [hole(70, 200), hole(2, 240)])
  expect is_told(Tilt {}, [hole(70, 200), hole(3, 240)])
}

expect not is_told(Tilt {}, [])
