import ./cam { BaseRadius, Cam, Rig }
import ./design { Toy, example }
import ./helpers {
  distance_to, motion_of, motion_through, narrow_lobe, necked_lobe, template_of, usual_rig,
}
import ./motion { Delay, Point }
import ./polygon { is_simple }
import ./template { offer }

fn in_millimeters(corners: [Corner]) -> List<Vec2<F64>> {
  corners.map(corner => vec2(F64(corner.x), F64(corner.y)) * 0.001)
}

// Twice the area, which is positive for an outline that runs counterclockwise as it's drawn.
fn area(outline: [Vec2<F64>]) -> F64 {
  List.filled_by(outline.size, i => outline[(i + 1) % outline.size].cross(outline[i])).sum()
}

// A closed line that's at one distance from the edge all the way, and holds more than it does, is
// the one that's wanted. This measures to 3 µm, and from the edge too, in case a side passes too
// near.
fn expect_true_cut(template: Template, width: CutWidth) {
  corners = Toolpath(template, width).corners
  (edge, path, half) = (in_millimeters(template.corners), in_millimeters(corners), F64(width) / 2.0)
  expect is_simple(corners) and area(path) >= area(edge)
  for i, point in path {
    expect distance_to(edge, point).is_near(half, 0.003)
    expect distance_to(edge, point.mix(path[(i + 1) % path.size], 0.5)).is_near(half, 0.003)
  }

  for corner in edge { expect distance_to(path, corner) > half - 0.003 }
}

test "the cut is half its width outside each toy's cam, all the way round" {
  width: CutWidth = each(0.01, 0.2, 3.0, 10.0)
  expect_true_cut(template_of(example(each(Toy.all)).cam(0)), width)
}

test "so it is round the smallest disc, whose sides wobble most from rounding, and the largest" {
  cam = Cam(motion_of([(0, 0.0)]), usual_rig(axle: 3), each(6, 150))
  expect_true_cut(template_of(cam), each(0.01, 10.0))
}

test "a cut that's too wide for a hollow stops short, wherever in the turn the hollow is" {
  // The notch's radius is 3.8 mm.
  notch = motion_of([(0, 0.0), (20, 12.0), (340, 12.0)])
  template = template_of(Cam(notch, usual_rig(roller: 4), 30, delay: each(0, 1, 90, 359)))
  expect_true_cut(template, 10.0)
  path = in_millimeters(Toolpath(template, 10.0).corners)
  expect in_millimeters(template.corners).any(corner => distance_to(path, corner) > 5.1)
}

test "the cut keeps out of the crooks under an overhanging lobe" {
  cam = each(
    Cam(narrow_lobe(), usual_rig(roller: 7, axle: 3), 12),
    Cam(necked_lobe(), usual_rig(roller: 9, axle: 3), 15),
  )

  expect_true_cut(template_of(cam), each(0.2, 7.0, 9.0, 10.0))
}

test "on any cam that can be cut, a cut of any width keeps to half of it" (
  points: List<Point>,
  rig: Rig,
  base: BaseRadius,
  delay: Delay,
  width: CutWidth,
) {
  set_time_limit(120s)
  :offered(template) = offer(Cam(motion_through(points), rig, base, delay: delay)) else return
  expect_true_cut(template, width)
}

test "corners that rounding would join are dropped, even at the ends of the list" {
  square = [vec2(0.0, 0.0), vec2(0.0, 90.0), vec2(90.0, 90.0), vec2(90.0, 0.0)]
  points = square[..3] + [vec2(90.2, 89.9), vec2(90.0, 0.0), vec2(0.3, 0.0)]
  first = each(0..6)
  expect Set.of(rounded(points[first..] + points[..first])) == Set.of(rounded(square))
  expect rounded(points[first..] + points[..first]).size == 4
}
