import ./helpers { motion_of }

test "a rise between two rests follows 3t² - 2t³" {
  hill = motion_of([(0, 0.0), (100, 16.0), (200, 16.0)])
  expect hill.leaving(0) == Pose { height: 0, speed: 0, acceleration: 2400 }
  expect hill.leaving(50) == Pose { height: 2_500_000, speed: 90_000, acceleration: 1200 }
  expect hill.leaving(100) == Pose { height: 8_000_000, speed: 120_000, acceleration: 0 }
  expect hill.arriving(200) == Pose { height: 16_000_000, speed: 0, acceleration: -2400 }
  expect hill.leaving(200) == Pose { height: 16_000_000, speed: 0, acceleration: 0 }
}

test "the rod doesn't stop at a point that's part way up a slope" {
  ramp = motion_of([(0, 0.0), (50, 6.0), (100, 12.0), (150, 18.0)])
  expect ramp.leaving(100).speed == 60_000
  expect ramp.leaving(150) == Pose { height: 9_000_000, speed: 60_000, acceleration: 0 }
}

test "at a point part way along a slope, the speed is the average, up to twice the gentler side's" {
  // These chords move 30, 90 and 15 micrometers a step.
  rise = motion_of([(0, 0.0), (50, 3.0), (100, 12.0), (200, 15.0)])
  expect (rise.leaving(100).speed, rise.leaving(200).speed) == (60_000, 30_000)
  fall = motion_of([(0, 15.0), (50, 12.0), (100, 3.0), (200, 0.0)])
  expect (fall.leaving(100).speed, fall.leaving(200).speed) == (-60_000, -30_000)

  // These move 60 and 90, so their average is well under twice the gentler.
  expect motion_of([(0, 0.0), (50, 6.0), (100, 15.0)]).leaving(100).speed == 75_000
  expect motion_of([(0, 15.0), (50, 9.0), (100, 0.0)]).leaving(100).speed == -75_000
}

test "a slope carries on through the end of the turn" {
  wave = motion_of([(0, 9.0), (75, 0.0), (285, 18.0)])
  expect wave.arriving(steps_per_turn).speed == -60_000
  expect wave.leaving(0).speed == -60_000
}

test "one point alone is a pause that lasts the whole turn" {
  step = each(0, 1, 719)
  expect motion_of([(0, 7.5)]).leaving(step)
    == Pose { height: 7_500_000, speed: 0, acceleration: 0 }
}

test "points have to start at 0°, and be in order and 5° apart" {
  for angles in [[0, 0], [10, 20], [0, 4], [0, 356]] {
    expect Motion.of(angles.map(angle => Point { angle, height: 0.0 })) is none
  }

  expect Motion.of([]) is none
  expect motion_of([(0, 0.0), (5, 1.0), (355, 2.0)]).points.size == 3
}

test "a point stops short of its neighbors, and the first one stays at 0°" {
  var hill = motion_of([(0, 0.0), (100, 10.0), (200, 5.0)])
  hill.move(1, 300, 12.0)
  hill.move(2, 999, 5.0)
  hill.move(0, 40, 3.0)
  expect hill == motion_of([(0, 3.0), (195, 12.0), (355, 5.0)])
  hill.move(1, -20, 12.0)
  expect hill.points[1].angle == 5
}

test "a point is added in order, unless it's within 5° of another" {
  var hill = motion_of([(0, 0.0), (100, 10.0)])
  expect hill.add(Point { angle: each(0, 4, 96, 100, 104, 356), height: 1.0 }) is none
  expect hill.add(Point { angle: 355, height: 2.0 }) == 2
  expect hill.add(Point { angle: 95, height: 3.0 }) == 1
  hill.remove(2)
  expect hill == motion_of([(0, 0.0), (95, 3.0), (355, 2.0)])
}

test "a pause moves as one, even across 0°, and leaves others at its height alone" {
  var pecks = motion_of([(0, 2.0), (40, 2.0), (90, 9.0), (140, 2.0), (190, 9.0), (240, 2.0)])
  pecks.move_pause(each(0, 1, 5), 4.0)
  expect pecks == motion_of([(0, 4.0), (40, 4.0), (90, 9.0), (140, 2.0), (190, 9.0), (240, 4.0)])
}

test "a motion that's all one pause moves as one" {
  var still = motion_of([(0, 2.0), (40, 2.0), (90, 2.0)])
  still.move_pause(each(0, 1, 2), 4.0)
  expect still == motion_of([(0, 4.0), (40, 4.0), (90, 4.0)])
}

test "pauses that adjoin are listed as one" {
  steps = motion_of([(0, 2.0), (40, 2.0), (60, 2.0), (90, 9.0), (140, 9.0), (300, 2.0)])
  expect steps.pauses(0) == [
    Pause { from: 0, to: 60, height: 2.0 },
    Pause { from: 90, to: 140, height: 9.0 },
    Pause { from: 300, to: 360, height: 2.0 },
  ]
  expect steps.travel() == 7.0
}

test "every way of making pauses from five points is listed rightly, and dragged whole" {
  // Two heights are only a tenth of a millimeter apart, and a stretch between them is no pause.
  levels: [Height; 3] = [2.0, 2.1, 9.0]
  for code in 0..3.pow(5) {
    heights = List.filled_by(5, i => levels[code / 3.pow(i) % 3])
    motion = motion_of(List.filled_by(5, i => (i * 72, heights[i])))
    is_level = List.filled_by(5, i => heights[i] == heights[(i + 1) % 5])
    for i in 0..5 {
      listed = motion.pauses(0).filter(pause => pause.from <= i * 72 + 36 <= pause.to)
      expect listed.map(pause => pause.height) == if is_level[i] { [heights[i]] } else { [] }

      var moved = copy motion
      moved.move_pause(i, 20.0)
      for other in 0..5 {
        height = if are_joined(is_level, i, other) or are_joined(is_level, other, i) {
          20.0
        } else {
          heights[other]
        }

        expect moved.points[other] == Point { angle: other * 72, height }
      }
    }
  }
}

// Whether every stretch is level on the way forward from one point to another.
fn are_joined(is_level: [Bool], from: Int, to: Int) -> Bool {
  (is_level + is_level)[from..from + (to - from).floor_mod(is_level.size)].all(level => level)
}

test "delayed pauses are joined across the first point, and split only at 360°" {
  motion = motion_of([(0, 2.0), (50, 2.0), (125, 20.0), (200, 0.0), (240, 0.0), (340, 2.0)])
  expect motion.pauses(140) == [
    Pause { from: 0, to: 20, height: 0.0 },
    Pause { from: 120, to: 190, height: 2.0 },
    Pause { from: 340, to: 360, height: 0.0 },
  ]

  expect motion.pauses(120).last() == Pause { from: 320, to: 360, height: 0.0 }
  expect motion_of([(0, 3.0)]).pauses(77) == [Pause { from: 0, to: 360, height: 3.0 }]
}
