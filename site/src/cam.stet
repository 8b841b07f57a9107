// The wheel that a motion calls for. The roller is on a rod straight above the axle, and the cam
// turns clockwise. Lengths are in millimeters, from the axle, with y pointing down as it's drawn.
import math { tau }
import vectors { Vec2, vec2 }
import ./motion {
  Angle, Delay, Motion, nanometers, rests_at_lowest, rests_through_pause, stays_in_range,
}
import ./stretch { steps_per_degree, steps_per_turn }

// The cam's radius where the motion is lowest.
pub type BaseRadius = Int where smallest_base <= it <= largest_base
pub const smallest_base = 1
pub const largest_base = 150

pub type RollerDiameter = Int where smallest_roller <= it <= largest_roller
pub const smallest_roller = 4
pub const largest_roller = 40

pub type AxleDiameter = Int where smallest_axle <= it <= largest_axle
pub const smallest_axle = 3
pub const largest_axle = 12

pub type SlopeLimit = Int where lowest_limit <= it <= highest_limit
pub const lowest_limit = 15
pub const highest_limit = 45

// What all the cams on an axle share.
pub data Common { axle: AxleDiameter = 6, slope_limit: SlopeLimit = 30, is_one_way: Bool = false }

pub fn Common.axle_radius(self) -> F64 { F64(@axle) / 2.0 }

// The parts that one cam has to work with.
pub data Rig { roller: RollerDiameter, common: Common }

pub fn Rig.roller_radius(self) -> F64 { F64(@roller) / 2.0 }

// The motion at one sampled angle: its height above its lowest point, and that height's first and
// second derivatives by the radian. A point has a second derivative for each side of it.
data Sample { lift: F64, rise: F64, bend_before: F64, bend_after: F64 }

pub type Step = Int where 0 <= it < steps_per_turn

// The step that a motion has got to when the crank is at `step`.
pub fn motion_step(step: Int, delay: Delay) -> Step {
  (step - delay * steps_per_degree).floor_mod(steps_per_turn)
}

// Where the crank is when a motion gets to `angle`.
pub fn crank_angle(angle: Angle, delay: Delay) -> Angle { (angle + delay) % 360 }

const step_radians = tau / F64(steps_per_turn)

fn sample(motion: Motion, step: Step, floor: Int) -> Sample {
  arriving = motion.arriving(if step == 0 { steps_per_turn } else { step })
  leaving = motion.leaving(step)
  Sample {
    lift: millimeters(leaving.height - floor),
    rise: millimeters(leaving.speed) / step_radians,
    bend_before: millimeters(arriving.acceleration) / (step_radians * step_radians),
    bend_after: millimeters(leaving.acceleration) / (step_radians * step_radians),
  }
}

fn millimeters(length: Int) -> F64 { F64(length) / 1e6 }

// The delay is built into the samples, so every step that a cam takes or gives is the crank's.
pub type Cam { samples: Frozen<List<Sample>>, pub readonly rig: Rig, pub readonly base: BaseRadius }
  claim @samples.size == steps_per_turn

pub fn Cam.new(motion: Motion, rig: Rig, base: BaseRadius, delay: Delay = 0) -> Cam {
  claim result.rig == rig and result.base == base
  claim every step: Step {
    identical(
      result.samples[step],
      sample(motion, motion_step(step, delay), nanometers(motion.lowest())),
    )
  }

  floor = nanometers(motion.lowest())
  samples = List.filled_by(steps_per_turn, step => sample(motion, motion_step(step, delay), floor))
  Cam { samples: Frozen.of(samples), rig, base }
}

pub fn Cam.resized(self, base: BaseRadius) -> Cam {
  claim result.base == base and result.rig == @rig and identical(result.samples, @samples)

  Cam { ..self, base }
}

pub fn Cam.lift(self, step: Step) -> F64 { @samples[step].lift }

// How far the roller's center is from the axle.
pub fn Cam.reach(self, step: Step) -> F64 { F64(@base) + @rig.roller_radius() + @lift(step) }

// How far the cam's push leans from the rod, as a tangent. It's positive while the rod rises.
pub fn Cam.gradient(self, step: Step) -> F64 { @samples[step].rise / @reach(step) }

// Where the roller touches the wood when the crank is at `step`, as it's seen on the toy. On a
// slope that's to one side of the rod, which is why a cam isn't just its graph wrapped round a
// circle.
pub fn Cam.contact(self, step: Step) -> Vec2<F64> {
  toward_wood = vec2(-@gradient(step), 1.0)
  vec2(0.0, -@reach(step)) + toward_wood * (@rig.roller_radius() / toward_wood.length())
}

// Where something that's at `place` when the crank is at `step` was when the crank was at 0°.
pub fn wound_back(place: Vec2<F64>, step: Step) -> Vec2<F64> {
  angle = F64(step) * step_radians
  place.rotate(vec2(angle.cos(), -angle.sin()))
}

// The edge of the wood with the crank at 0°, with a point for each step.
pub fn Cam.outline(self) -> List<Vec2<F64>> {
  List.filled_by(steps_per_turn, step => wound_back(@contact(step), step))
}

// The least and the most that the path of the roller's center curves here, as one over a radius.
// It's positive round a peak, and negative through a hollow.
pub fn Cam.curvatures(self, step: Step) -> (F64, F64) {
  Sample { rise, bend_before, bend_after, .. } = @samples[step]
  reach = @reach(step)
  speed = (reach * reach + rise * rise).sqrt()
  unbent = reach * reach + 2.0 * rise * rise
  before = (unbent - reach * bend_before) / (speed * speed * speed)
  after = (unbent - reach * bend_after) / (speed * speed * speed)
  (min(before, after), max(before, after))
}

// The lemmas below carry the motion's rules over to the cam, which the outline, the checks and the
// animation are all made from.

// Where the crank is when a motion gets to `step`.
spec fn crank_step(step: Int, delay: Delay) -> Int { (step + 2 * delay) % 720 }

// At crank angle A, the lift is the curve's height at A minus the delay, measured from the motion's
// lowest point.
pub proof fn lifts_as_drawn(motion: Motion, rig: Rig, base: BaseRadius, delay: Delay, step: Step) {
  spec earlier = (step + 720 - 2 * delay) % 720
  spec above_lowest = motion.leaving(earlier).height - motion.lowest().units * 100_000
  claim Cam(motion, rig, base, delay: delay).lift(step) == F64(above_lowest) / 1e6
}

// The motion starts and ends at the delay, so that step is made from both ends of the curve.
pub proof fn closes(motion: Motion, rig: Rig, base: BaseRadius, delay: Delay) {
  spec first = Cam(motion, rig, base, delay: delay).samples[2 * delay]
  spec end = motion.arriving(steps_per_turn)
  claim first.lift == millimeters(end.height - nanometers(motion.lowest()))
  claim first.rise == millimeters(end.speed) / step_radians
  claim first.bend_before == millimeters(end.acceleration) / (step_radians * step_radians)
}

// From one end of a pause to the other, the lift is the very same number, with no slope.
pub proof fn pauses_level(
  motion: Motion,
  rig: Rig,
  base: BaseRadius,
  delay: Delay,
  index: Size,
  step: Int,
) {
  require index < motion.points.size
  require motion.points[index].height == motion.points[motion.next(index)].height
  require motion.start_step(index) <= step <= motion.end_step(index)

  spec cam = Cam(motion, rig, base, delay: delay)
  spec here = crank_step(step, delay)
  claim cam.lift(here) == cam.lift(crank_step(motion.start_step(index), delay))
  claim cam.gradient(here) == 0.0

  rests_through_pause(motion, index, step)
  rests_through_pause(motion, index, motion.start_step(index))
  lifts_as_drawn(motion, rig, base, delay, here)
  has_no_slope(motion, rig, base, delay, here)
}

// No lift is below zero, so the roller never comes inside the base radius.
pub proof fn stays_outside_base(
  motion: Motion,
  rig: Rig,
  base: BaseRadius,
  delay: Delay,
  step: Step,
) {
  claim Cam(motion, rig, base, delay: delay).lift(step) >= 0.0

  // The curve never dips under its lowest point, which is what lifts are measured from.
  stays_in_range(motion, motion_step(step, delay))
  keeps_its_sign(motion.leaving(motion_step(step, delay)).height - nanometers(motion.lowest()))
}

// At a lowest point, the roller rests right on the base radius.
pub proof fn rests_on_base(motion: Motion, rig: Rig, base: BaseRadius, delay: Delay, index: Size) {
  require index < motion.points.size
  require every point in motion.points { motion.points[index].height <= point.height }

  spec cam = Cam(motion, rig, base, delay: delay)
  spec step = crank_step(motion.start_step(index), delay)
  claim cam.lift(step) == 0.0
  claim (cam.reach(step) - F64(rig.roller) / 2.0 - F64(base)).abs() <= 1e-9
  claim cam.gradient(step) == 0.0

  rests_at_lowest(motion, index)
  has_no_slope(motion, rig, base, delay, step)
  zero_stays_zero(motion.leaving(motion.start_step(index)).height - nanometers(motion.lowest()))
  is_on_base(Cam(motion, rig, base, delay: delay), step)
}

proof fn is_on_base(cam: Cam, step: Step) {
  require cam.lift(step) == 0.0
  claim (cam.reach(step) - F64(cam.rig.roller) / 2.0 - F64(cam.base)).abs() <= 1e-9
}

proof fn has_no_slope(motion: Motion, rig: Rig, base: BaseRadius, delay: Delay, step: Step) {
  require motion.leaving(motion_step(step, delay)).speed == 0
  claim Cam(motion, rig, base, delay: delay).gradient(step) == 0.0

  stays_outside_base(motion, rig, base, delay, step)
  zero_stays_zero(motion.leaving(motion_step(step, delay)).speed)
  is_level(Cam(motion, rig, base, delay: delay), step)
}

proof fn is_level(cam: Cam, step: Step) {
  require cam.lift(step) >= 0.0 and cam.samples[step].rise == 0.0
  claim cam.gradient(step) == 0.0
}

proof fn zero_stays_zero(length: Int) {
  require length == 0
  claim millimeters(length) == 0.0 and millimeters(length) / step_radians == 0.0
}

proof fn keeps_its_sign(length: Int) {
  require 0 <= length <= 1_000_000_000
  claim millimeters(length) >= 0.0
}
