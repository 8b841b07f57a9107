// Everything that the maker has chosen.
import ./cam { BaseRadius, Cam, Rig }
import ./motion { Height, Motion, Point }

pub data Design { motion: Motion, rig: Rig, base: BaseRadius }

pub fn Design.cam(self) -> Cam { Cam(@motion, @rig, @base) }

pub fn first_design() -> Design {
  pecks = through([(0, 0.0), (55, 12.0), (110, 0.0), (165, 12.0), (220, 0.0)])
  Design { motion: pecks, rig: Rig {}, base: 22 }
}

fn through(pairs: [(Int, Height)]) -> Motion {
  points = pairs.map(((angle, height)) => Point { angle, height })
  Motion.of(points) else panic("an example's points are too close together")
}
