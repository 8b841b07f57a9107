import vectors { Vec2 }
import ./cam { AxleDiameter, BaseRadius, Cam, Common, Rig, RollerDiameter, SlopeLimit }
import ./design { Design, Plan, Toy, example }
import ./kerf { CutWidth }
import ./kit { kit_for }
import ./motion { Delay, Height, Motion, Point }
import ./polygon { Corner, Micrometers }
import ./svg_file
import ./template { Template, offer }

pub fn shape(pairs: [(Micrometers, Micrometers)]) -> List<Corner> {
  pairs.map(((x, y)) => Corner { x, y })
}

pub fn motion_of(pairs: [(Int, Height)]) -> Motion {
  Motion.of(pairs.map(((angle, height)) => Point { angle, height })) else panic("badly spaced")
}

// The bird's parts, but for those that are given.
pub fn usual_rig(
  roller: RollerDiameter = 12,
  axle: AxleDiameter = 6,
  slope_limit: SlopeLimit = 30,
  is_one_way: Bool = false,
) -> Rig {
  Rig { roller, common: Common { axle, slope_limit, is_one_way } }
}

pub fn one_cam(motion: Motion, rig: Rig, base: BaseRadius, toy: Toy = :bird) -> Design {
  Design { cams: [Plan { toy, motion, roller: rig.roller, base, delay: 0 }], common: rig.common }
}

pub fn at_base(toy: Toy, base: BaseRadius) -> Design {
  var resized = example(toy)
  resized.cams[0].base = base
  resized
}

// These toys' cams as they come, each with its delay.
pub fn several(cams: [(Toy, Delay)], is_one_way: Bool = false) -> Design {
  Design {
    cams: cams.map(((toy, delay)) => Plan { ..example(toy).cams[0], delay }),
    common: Common { is_one_way },
  }
}

pub fn all_four() -> Design {
  several([(:bird, 0), (:rabbit, 90), (:boat, 180), (:hammer, 270)], is_one_way: true)
}

// Two pecks of 10 mm, each 50° up and 50° down, and then a pause.
pub fn two_pecks() -> Motion {
  motion_of([(0, 0.0), (50, 10.0), (100, 0.0), (150, 10.0), (200, 0.0)])
}

// A tall, narrow lobe with a round top. On a small cam its two flanks cross at the neck, though no
// peak is too sharp.
pub fn necked_lobe() -> Motion {
  motion_of([
    (0, 0.0), (160, 0.0), (165, 18.1), (171, 26.7), (180, 30.0), (189, 26.7), (195, 18.1),
    (200, 0.0),
  ])
}

// The same kind of lobe, a little wider. On the smallest cam its flanks only just miss each other.
pub fn narrow_lobe() -> Motion {
  motion_of([
    (0, 0.0), (159, 0.0), (165, 18.8), (171, 26.3), (180, 30.0), (189, 26.3), (195, 18.8),
    (201, 0.0),
  ])
}

// Any list of points makes a motion, by leaving out those that are too close together.
pub fn motion_through(points: [Point]) -> Motion {
  var made = motion_of([(0, points.first()?.height else 0.0)])
  for point in points { _ = made.add(point) }
  made
}

// Lowers a roller onto the outline from above, and gives its center's height when it first touches.
pub fn resting_height(outline: [Vec2<F64>], degrees: F64, radius: F64) -> F64 {
  (cos, sin) = (degrees.to_radians().cos(), degrees.to_radians().sin())
  var highest = 0.0
  for point in outline {
    (across, up) = (point.x * cos - point.y * sin, -(point.x * sin + point.y * cos))
    if across.abs() < radius {
      highest = max(highest, up + (radius * radius - across * across).sqrt())
    }
  }

  highest
}

// How far a point is from the nearest place on a closed outline.
pub fn distance_to(outline: [Vec2<F64>], point: Vec2<F64>) -> F64 {
  var least = F64.infinity(), from = outline[outline.size - 1]
  for to in outline {
    (side_x, side_y, x, y) = (to.x - from.x, to.y - from.y, point.x - from.x, point.y - from.y)
    part = ((x * side_x + y * side_y) / (side_x * side_x + side_y * side_y)).clamp(0.0, 1.0)
    (gap_x, gap_y) = (x - part * side_x, y - part * side_y)
    least = min(least, gap_x * gap_x + gap_y * gap_y)
    from = to
  }

  least.sqrt()
}

pub fn template_of(cam: Cam) -> Template {
  :offered(template) = offer(cam) else panic("it was refused")
  template
}

pub fn file_for(design: Design, cut_width: CutWidth = 0.0) -> Text {
  svg_file.cutting_file(kit_for(design) else panic("it was refused"), cut_width)
}
