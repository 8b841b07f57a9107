import ./helpers { motion_of }

test "a rise between two rests follows 3t² - 2t³" {
  hill = motion_of([(0, 0.0), (100, 16.0), (200, 16.0)])
  expect hill.leaving(0) == Pose { height: 0, speed: 0, acceleration: 2400 }
  expect hill.leaving(50) == Pose { height: 2_500_000, speed: 90_000, acceleration: 1200 }
  expect hill.leaving(100) == Pose { height: 8_000_000, speed: 120_000, acceleration: 0 }
  expect hill.arriving(200) == Pose { height: 16_000_000, speed: 0, acceleration: -2400 }
  expect hill.leaving(200) == Pose { height: 16_000_000, speed: 0, acceleration: 0 }
}

test "the rod doesn't stop at a point that's part way up a slope" {
  ramp = motion_of([(0, 0.0), (50, 6.0), (100, 12.0), (150, 18.0)])
  expect ramp.leaving(100).speed == 60_000
  expect ramp.leaving(150) == Pose { height: 9_000_000, speed: 60_000, acceleration: 0 }
}

test "a slope carries on through the end of the turn" {
  wave = motion_of([(0, 9.0), (75, 0.0), (285, 18.0)])
  expect wave.arriving(steps_per_turn).speed == -60_000
  expect wave.leaving(0).speed == -60_000
}

test "one point alone is a pause that lasts the whole turn" {
  step = each(0, 1, 719)
  expect motion_of([(0, 7.5)]).leaving(step)
    == Pose { height: 7_500_000, speed: 0, acceleration: 0 }
}

test "points have to start at 0°, and be in order and 5° apart" {
  for angles in [[0, 0], [10, 20], [0, 4], [0, 356]] {
    expect Motion.of(angles.map(angle => Point { angle, height: 0.0 })) is none
  }

  expect Motion.of([]) is none
  expect motion_of([(0, 0.0), (5, 1.0), (355, 2.0)]).points.size == 3
}
