import ./cam { Rig }
import ./helpers { motion_of, two_pecks }
import ./motion { Motion }

fn suggestion(motion: Motion, rig: Rig) -> BaseRadius? { smallest_workable(Cam(motion, rig, 50)) }

// These sizes were worked out apart from this program, from the textbook formulas in floats.
test "the size follows the slope limit and the roller" {
  expect suggestion(two_pecks(), Rig {}) == 20
  expect suggestion(two_pecks(), Rig { slope_limit: 45 }) == 13
  expect suggestion(two_pecks(), Rig { slope_limit: 15 }) == 54
  expect suggestion(two_pecks(), Rig { roller: 40 }) == 23
}

test "a quick drop needs a smaller cam if it's only cranked one way" {
  snail = motion_of([(0, 0.0), (300, 15.0), (330, 0.0)])
  expect suggestion(snail, Rig {}) == 62
  expect suggestion(snail, Rig { is_one_way: true }) == 36
}

test "a still rod needs only the wall round the axle" {
  expect suggestion(motion_of([(0, 5.0)]), Rig { axle: 7 }) == 8
}

test "no size can lift 30 mm in 5°" {
  expect suggestion(motion_of([(0, 0.0), (5, 30.0)]), Rig {}) is none
}
