// The wheel that a motion calls for. The roller is on a rod straight above the axle, and the cam
// turns clockwise. Lengths are in millimeters, from the axle, with y pointing down as it's drawn.
import math { tau }
import vectors { Vec2, vec2 }
import ./motion { Motion, nanometers }
import ./stretch { steps_per_turn }

pub const smallest_base = 1
pub const largest_base = 150

// The cam's radius where the motion is lowest.
pub type BaseRadius = Int where smallest_base <= it <= largest_base

pub type RollerDiameter = Int where 4 <= it <= 40
pub type AxleDiameter = Int where 3 <= it <= 12
pub type SlopeLimit = Int where 15 <= it <= 45

// The parts that the cam has to work with.
pub data Rig {
  roller: RollerDiameter = 12,
  axle: AxleDiameter = 6,
  slope_limit: SlopeLimit = 30,
  is_one_way: Bool = false,
}

pub fn Rig.roller_radius(self) -> F64 { F64(@roller) / 2.0 }
pub fn Rig.axle_radius(self) -> F64 { F64(@axle) / 2.0 }

// The motion at one sampled angle: its height above its lowest point, and that height's first and
// second derivatives by the radian. A point has a second derivative for each side of it.
data Sample { lift: F64, rise: F64, bend_before: F64, bend_after: F64 }

pub type Step = Int where 0 <= it < steps_per_turn

const step_radians = tau / F64(steps_per_turn)

fn sample(motion: Motion, step: Step, floor: Int) -> Sample {
  arriving = motion.arriving(if step == 0 { steps_per_turn } else { step })
  leaving = motion.leaving(step)
  Sample {
    lift: millimeters(leaving.height - floor),
    rise: millimeters(leaving.speed) / step_radians,
    bend_before: millimeters(arriving.acceleration) / (step_radians * step_radians),
    bend_after: millimeters(leaving.acceleration) / (step_radians * step_radians),
  }
}

fn millimeters(length: Int) -> F64 { F64(length) / 1e6 }

pub type Cam { samples: Frozen<List<Sample>>, pub readonly rig: Rig, pub readonly base: BaseRadius }
  claim @samples.size == steps_per_turn

pub fn Cam.new(motion: Motion, rig: Rig, base: BaseRadius) -> Cam {
  floor = nanometers(motion.lowest())
  samples = List.filled_by(steps_per_turn, step => sample(motion, step, floor))
  Cam { samples: Frozen.of(samples), rig, base }
}

pub fn Cam.resized(self, base: BaseRadius) -> Cam { Cam { ..self, base } }

pub fn Cam.lift(self, step: Step) -> F64 { @samples[step].lift }

// How far the roller's center is from the axle.
pub fn Cam.reach(self, step: Step) -> F64 { F64(@base) + @rig.roller_radius() + @lift(step) }

// How far the cam's push leans from the rod, as a tangent. It's positive while the rod rises.
pub fn Cam.gradient(self, step: Step) -> F64 { @samples[step].rise / @reach(step) }

// Where the roller touches the wood when the crank is at `step`, as it's seen on the toy. On a
// slope that's to one side of the rod, which is why a cam isn't just its graph wrapped round a
// circle.
pub fn Cam.contact(self, step: Step) -> Vec2<F64> {
  toward_wood = vec2(-@gradient(step), 1.0)
  vec2(0.0, -@reach(step)) + toward_wood * (@rig.roller_radius() / toward_wood.length())
}

// Where something that's at `place` when the crank is at `step` was when the crank was at 0°.
pub fn wound_back(place: Vec2<F64>, step: Step) -> Vec2<F64> {
  angle = F64(step) * step_radians
  place.rotate(vec2(angle.cos(), -angle.sin()))
}

// The edge of the wood with the crank at 0°, with a point for each step.
pub fn Cam.outline(self) -> List<Vec2<F64>> {
  List.filled_by(steps_per_turn, step => wound_back(@contact(step), step))
}

// The least and the most that the path of the roller's center curves here, as one over a radius.
// It's positive round a peak, and negative through a hollow.
pub fn Cam.curvatures(self, step: Step) -> (F64, F64) {
  Sample { rise, bend_before, bend_after, .. } = @samples[step]
  reach = @reach(step)
  speed = (reach * reach + rise * rise).sqrt()
  unbent = reach * reach + 2.0 * rise * rise
  before = (unbent - reach * bend_before) / (speed * speed * speed)
  after = (unbent - reach * bend_after) / (speed * speed * speed)
  (min(before, after), max(before, after))
}
