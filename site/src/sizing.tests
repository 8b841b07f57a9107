import vectors { vec2 }
import ./cam { Rig }
import ./checks { Zone }
import ./design { Toy, example }
import ./helpers { motion_of, motion_through, resting_height, two_pecks, usual_rig }
import ./motion { Delay, Height, Motion, Point, in_millimeters }
import ./textbook { judge, stations_of, thinnest_lobe }

fn suggestion(motion: Motion, rig: Rig) -> BaseRadius? { smallest_workable(Cam(motion, rig, 50)) }

// These sizes were worked out apart from this program, from the textbook formulas in floats.
test "the size follows the slope limit and the roller" {
  expect suggestion(two_pecks(), usual_rig()) == 20
  expect suggestion(two_pecks(), usual_rig(slope_limit: 45)) == 13
  expect suggestion(two_pecks(), usual_rig(slope_limit: 15)) == 54
  expect suggestion(two_pecks(), usual_rig(roller: 40)) == 23
}

test "a quick drop needs a smaller cam if it's only cranked one way" {
  snail = motion_of([(0, 0.0), (300, 15.0), (330, 0.0)])
  expect suggestion(snail, usual_rig()) == 62
  expect suggestion(snail, usual_rig(is_one_way: true)) == 36
}

test "a hollow where the turn ends counts, as it would anywhere else" {
  // This is the hammer, started at the end of its drop. Only the side that arrives at 0° is tight.
  late = motion_of([(0, 0.0), (55, 0.0), (295, 16.0), (330, 16.0)])
  rig = usual_rig(roller: 8, is_one_way: true)
  expect suggestion(late, rig) == 32
  expect Check.hollow.zones(Cam(late, rig, 31)) == [Zone { first: 0, last: 0 }]
}

test "a still rod needs only the wall round the axle" {
  expect suggestion(motion_of([(0, 5.0)]), usual_rig(axle: 7)) == 8
}

test "no toy is held back by a thin lobe" {
  expect Toy.all.filter_map(toy => smallest_workable(example(toy).cam(0))) == [22, 26, 10, 32]
}

test "the smallest round cam works, though its outline is under 40 mm long" {
  disc = Cam(motion_of([(0, 0.0)]), usual_rig(roller: 4, axle: 3), 6)
  expect runs_smoothly(offer(disc), inspect(disc)) and smallest_workable(disc) == 6
}

test "no size can lift 30 mm in 5°" {
  expect suggestion(motion_of([(0, 0.0), (5, 30.0)]), usual_rig()) is none
}

// This uses none of the checks' formulas. It rolls the roller over the very corners that are cut.
test "at the suggested size, the wood gives the wanted motion and stays within the slope limit" (
  heights: [Height; 5],
  rig: Rig,
  delay: Delay,
) {
  angles = [0, 45, 130, 190, 290]
  motion = motion_through(List.filled_by(5, i => Point { angle: angles[i], height: heights[i] }))
  base = suggestion(motion, rig) else return
  corners = corners_of(Cam(motion, rig, base, delay: delay))
  wood = corners.map(corner => vec2(F64(corner.x), F64(corner.y)) / 1000.0)
  floor = F64(base) + rig.roller_radius() - in_millimeters(motion.lowest())
  for degrees in 0..360 by 3 {
    here = resting_height(wood, F64(degrees), rig.roller_radius())
    expect here.is_near(floor + motion.height_at((degrees + 360 - delay) % 360 * 2), 0.01)

    rise = resting_height(wood, F64(degrees + 1), rig.roller_radius()) - here
    slope = (rise / (1.0).to_radians()).atan2(here + rise / 2.0).to_degrees()
    expect (if rig.common.is_one_way { slope } else { slope.abs() })
      <= F64(rig.common.slope_limit) + 0.3
  }
}

test "the textbook passes the suggested size, and no smaller one" (
  heights: [Height; 4],
  gaps: [u8; 3],
  rig: Rig,
  delay: Delay,
) {
  var points: List<Point> = [Point { angle: 0, height: heights[0] }]
  for i, gap in gaps {
    points.push(Point { angle: points[i].angle + 20 + Int(gap % 90), height: heights[i + 1] })
  }

  cam = Cam(motion_through(points), rig, 50, delay: delay)
  stations = stations_of(points, delay)
  found = smallest_workable(cam)
  expect found == suggestion(motion_through(points), rig)
  if found is some(base) {
    expect judge(stations, rig, base) != :fails_a_check and holds_together(cam.resized(base))
  }

  for base in 1..(found else 151) {
    expect judge(stations, rig, base) != :passes or not holds_together(cam.resized(base))
  }
}

fn holds_together(cam: Cam) -> Bool {
  corners = corners_of(cam)
  is_simple(corners) and thinnest_lobe(corners) is none
}
