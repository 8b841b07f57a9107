// Everything that the maker has chosen, and the examples that she can start from.
import json { Json }
import ./cam {
  AxleDiameter, BaseRadius, Cam, Common, Rig, RollerDiameter, SlopeLimit, Step, lifts_as_drawn,
  motion_step,
}
import ./motion { Delay, Height, Motion, Point }

pub const most_cams = 4

pub table Toy | title: Str | habit: Str {
  bird        | "Bird"     | "Two pecks, a pause"
  rabbit      | "Rabbit"   | "A leap and a hop"
  boat        | "Boat"     | "An uneven swell"
  hammer      | "Hammer"   | "Slow lift, fast drop"
}

// What one cam has to itself. Its motion's angles are counted from the delay.
pub data Plan { toy: Toy, motion: Motion, roller: RollerDiameter, base: BaseRadius, delay: Delay }

pub fn Plan.cam(self, common: Common) -> Cam {
  claim result.base == @base and result.rig.roller == @roller and result.rig.common == common

  Cam(@motion, Rig { roller: @roller, common }, @base, delay: @delay)
}

// The toy's figure, motion, roller and base radius, at this cam's delay.
pub fn Plan.with_toy(self, toy: Toy) -> Plan { Plan { ..plan_for(toy), delay: @delay } }

// The height that the graph shows when the crank is at `step`, in millimeters.
pub fn Plan.height_at(self, step: Int) -> F64 { @motion.height_at(motion_step(step, @delay)) }

// At every step of the crank, a cam lifts its roller by the graph's height above its lowest point.
pub proof fn lifts_as_graphed(plan: Plan, common: Common, step: Step) {
  spec pose = plan.motion.leaving((step + 720 - 2 * plan.delay) % 720)
  spec above_lowest = pose.height - plan.motion.lowest().units * 100_000
  claim plan.height_at(step) == F64(pose.height) / 1e6
  claim plan.cam(common).lift(step) == F64(above_lowest) / 1e6

  lifts_as_drawn(plan.motion, plan.cam(common).rig, plan.base, plan.delay, step)
}

// The cams are in their order along the axle.
pub data Design { cams: List<Plan>, common: Common } where 1 <= cams.size <= most_cams

pub Design is Json {
  is_saved = true
  version = 2
  fn upgrade(take old: DesignV1) -> Design {
    RigV1 { roller, axle, slope_limit, is_one_way } = old.rig
    Design {
      cams: [Plan { toy: old.toy, motion: old.motion, roller, base: old.base, delay: 0 }],
      common: Common { axle, slope_limit, is_one_way },
    }
  }
}

// These are what saves and links held when a design had just one cam. They're only for reading
// those, so their fields and defaults have to stay as they are.
data DesignV1 { toy: Toy, motion: Motion, rig: RigV1, base: BaseRadius }
pub DesignV1 is Json

data RigV1 {
  roller: RollerDiameter = 12,
  axle: AxleDiameter = 6,
  slope_limit: SlopeLimit = 30,
  is_one_way: Bool = false,
}

pub fn Design.has_several(self) -> Bool { @cams.size > 1 }

pub fn Design.has_room(self) -> Bool { @cams.size < most_cams }

pub fn Design.cam(self, index: Size) -> Cam { @cams[index].cam(@common) }

// Puts a copy of a cam last.
pub fn Design.add_copy(edit self, index: Size) {
  require @has_room() and index < @cams.size
  claim identical(self, Design { ..old self, cams: old @cams + [(old @cams)[index]] })

  @cams.push(@cams[index])
}

pub fn Design.remove(edit self, index: Size) {
  require @has_several() and index < @cams.size
  claim identical(@cams, (old @cams)[..index] + (old @cams)[index + 1..]) and @common == old @common

  _ = @cams.remove(index)
}

// The first cam that differs between two designs, or that only one of them has.
pub fn Design.first_difference(self, other: Design) -> Size? {
  for index in 0..most_cams {
    if @cams.get(index) != other.cams.get(index) { return index }
  }

  none
}

pub fn example(toy: Toy) -> Design {
  Design { cams: [plan_for(toy)], common: Common { is_one_way: toy == :hammer } }
}

fn plan_for(toy: Toy) -> Plan {
  match toy {
    :bird => Plan {
      toy,
      motion: through([(0, 0.0), (55, 12.0), (110, 0.0), (165, 12.0), (220, 0.0)]),
      roller: 12,
      base: 22,
      delay: 0,
    }
    :rabbit => Plan {
      toy,
      motion: through([
        (0, 0.0), (50, 0.0), (125, 20.0), (200, 0.0), (240, 0.0), (290, 8.0), (340, 0.0),
      ]),
      roller: 12,
      base: 26,
      delay: 0,
    }
    :boat => Plan {
      toy,
      motion: through([(0, 6.0), (60, 16.0), (150, 2.0), (225, 11.0), (305, 0.0)]),
      roller: 12,
      base: 18,
      delay: 0,
    }
    :hammer => Plan {
      toy,
      motion: through([(0, 0.0), (240, 16.0), (275, 16.0), (305, 0.0)]),
      roller: 8,
      base: 32,
      delay: 0,
    }
  }
}

fn through(pairs: [(Int, Height)]) -> Motion {
  points = pairs.map(((angle, height)) => Point { angle, height })
  Motion.of(points) else panic("an example's points are too close together")
}
