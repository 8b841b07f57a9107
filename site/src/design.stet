// Everything that the maker has chosen, and the examples that she can start from.
import json { Json }
import ./cam { BaseRadius, Cam, Rig }
import ./motion { Height, Motion, Point }

pub table Toy | title: Str | habit: Str {
  bird        | "Bird"     | "Two pecks, a pause"
  rabbit      | "Rabbit"   | "A leap and a hop"
  boat        | "Boat"     | "An uneven swell"
  hammer      | "Hammer"   | "Slow lift, fast drop"
}

pub data Design { toy: Toy, motion: Motion, rig: Rig, base: BaseRadius }
pub Design is Json

pub fn Design.cam(self) -> Cam { Cam(@motion, @rig, @base) }

pub fn example(toy: Toy) -> Design {
  match toy {
    :bird => Design {
      toy,
      motion: through([(0, 0.0), (55, 12.0), (110, 0.0), (165, 12.0), (220, 0.0)]),
      rig: Rig {},
      base: 22,
    }
    :rabbit => Design {
      toy,
      motion: through([
        (0, 0.0), (50, 0.0), (125, 20.0), (200, 0.0), (240, 0.0), (290, 8.0), (340, 0.0),
      ]),
      rig: Rig {},
      base: 26,
    }
    :boat => Design {
      toy,
      motion: through([(0, 6.0), (60, 16.0), (150, 2.0), (225, 11.0), (305, 0.0)]),
      rig: Rig {},
      base: 18,
    }
    :hammer => Design {
      toy,
      motion: through([(0, 0.0), (240, 16.0), (275, 16.0), (305, 0.0)]),
      rig: Rig { roller: 8, is_one_way: true },
      base: 32,
    }
  }
}

fn through(pairs: [(Int, Height)]) -> Motion {
  points = pairs.map(((angle, height)) => Point { angle, height })
  Motion.of(points) else panic("an example's points are too close together")
}
