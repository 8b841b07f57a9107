// The curve between two neighboring points of a motion.
//
// It's a cubic Bézier curve in whole numbers, with heights in nanometers and angles in steps. So
// nothing is left to rounding where it matters: a stretch ends exactly where it should, and one
// between equal heights never wavers.

pub const steps_per_degree = 2
pub const steps_per_turn = 360 * steps_per_degree

pub type Steps = Int where 1 <= it <= steps_per_turn

// A meter is far taller than any point can be, and small enough that no sum here can overflow.
pub type Nanometers = Int where 0 <= it <= 1_000_000_000

// What the rod is doing at one angle, in nanometers, per step, and per step squared.
pub data Pose { height: Int, speed: Int, acceleration: Int }

// The straight line from one point to the next.
pub data Chord { from: Nanometers, to: Nanometers, steps: Steps }

// A pace is a third of the speed at that end, which is how a Bézier curve's handles are measured.
pub type Stretch {
  pub readonly chord: Chord,
  pub readonly start_pace: Int,
  pub readonly end_pace: Int,
}
  claim suits(@start_pace, @chord) and suits(@end_pace, @chord)

// A handle that's no higher or lower than the chord's ends can't pull the curve past them.
spec fn suits(pace: Int, chord: Chord) -> Bool {
  min(0, chord.to - chord.from) <= pace * chord.steps <= max(0, chord.to - chord.from)
}

// The stretch along `chord`, shaped to run smoothly into the chords on either side.
pub fn Stretch.new(before: Chord, chord: Chord, after: Chord) -> Stretch {
  Stretch { chord, start_pace: pace_between(before, chord), end_pace: pace_between(chord, after) }
}

// The rod comes to rest at a peak, a valley or the edge of a pause. Elsewhere it passes through at
// the chords' average speed, held down so that it can't overshoot the gentler one.
fn pace_between(before: Chord, after: Chord) -> Int {
  claim suits(result, before) and suits(result, after)

  (early, late) = (before.speed(), after.speed())
  if early > 0 and late > 0 { return min((early + late) / 2, 2 * min(early, late)) / 3 }
  if early < 0 and late < 0 { return max((early + late) / 2, 2 * max(early, late)) / 3 }
  0
}

// A fall is shaped just as a rise is, so a motion that's drawn backward has the same curve.
pub proof fn is_even_handed(before: Chord, after: Chord) {
  claim pace_between(backward(after), backward(before)) == -pace_between(before, after)

  prove backward(before).speed() == -before.speed()
  prove backward(after).speed() == -after.speed()
}

spec fn backward(chord: Chord) -> Chord { Chord { ..chord, from: chord.to, to: chord.from } }

fn Chord.speed(self) -> Int { (@to - @from) / @steps }

// The pose `step` steps into the stretch, by de Casteljau's construction.
pub fn Stretch.pose(self, step: Int) -> Pose {
  require 0 <= step <= @chord.steps
  claim min(@chord.from, @chord.to) <= result.height <= max(@chord.from, @chord.to)
  claim if step == 0 {
    result.height == @chord.from and result.speed == 3 * @start_pace
  }

  claim if step == @chord.steps { result.height == @chord.to and result.speed == 3 * @end_pace }
  claim if @chord.from == @chord.to { result.speed == 0 and result.acceleration == 0 }

  Chord { from, to, steps } = @chord
  start_handle = from + @start_pace * steps
  end_handle = to - @end_pace * steps
  first = part_way(from, start_handle, step, steps)
  second = part_way(start_handle, end_handle, step, steps)
  third = part_way(end_handle, to, step, steps)
  behind = part_way(first, second, step, steps)
  ahead = part_way(second, third, step, steps)
  Pose {
    height: part_way(behind, ahead, step, steps),
    speed: 3 * (ahead - behind) / steps,
    acceleration: 6 * (first - 2 * second + third) / (steps * steps),
  }
}

fn part_way(from: Nanometers, to: Nanometers, step: Int, steps: Steps) -> Nanometers {
  require 0 <= step <= steps
  claim min(from, to) <= result <= max(from, to)
  claim if step == 0 { result == from }
  claim if step == steps { result == to }

  from + (to - from) * step / steps
}
