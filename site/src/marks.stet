// What's marked round a cam's hole, as SVG paths in millimeters from the axle. It all keeps to the
// 4 mm of wood that every cam has there.
import math { pi }
import vectors { Vec2, vec2 }
import ./design { most_cams }
import ./paths

// A line straight above the hole.
pub fn zero_mark(axle_radius: F64) -> Text { "M 0 {-axle_radius - 1.0} v -2.5" }

// It runs clockwise under the hole, from its right to its left, so it's far from the 0° mark.
pub fn arrow_round(axle_radius: F64) -> Text {
  radius = axle_radius + 2.0
  shaft = List.filled_by(37, i => at_bearing(radius, F64(i) / 36.0 * pi))
  barbs = pi - 1.5 / radius
  head = [at_bearing(radius - 0.9, barbs), at_bearing(radius, pi), at_bearing(radius + 0.9, barbs)]
  "{paths.through(shaft)} {paths.through(head)}"
}

// Each cam's number as one stroke, round its own middle, since a cutter may have no fonts.
const digits: [List<(F64, F64)>; most_cams] = [
  [(-0.6, -0.7), (0.1, -1.3), (0.1, 1.3), (-0.6, 1.3), (0.8, 1.3)],
  [(-0.8, -0.8), (-0.4, -1.3), (0.4, -1.3), (0.8, -0.8), (0.7, -0.2), (-0.8, 1.3), (0.8, 1.3)],
  [
    (-0.8, -1.3), (0.8, -1.3), (-0.1, -0.2), (0.5, -0.1), (0.8, 0.5), (0.6, 1.1), (0.0, 1.3),
    (-0.8, 1.0),
  ],
  [(0.4, 1.3), (0.4, -1.3), (-0.8, 0.5), (0.8, 0.5)],
]

// The number of the cam at `index`. It's above the hole and to its left, where neither the file nor
// the sheet has its arrow.
pub fn number(index: Size, axle_radius: F64) -> Text {
  middle = at_bearing(axle_radius + 2.1, 1.25 * pi)
  paths.through(digits[index].map(((x, y)) => middle + vec2(x, y)))
}

// The angle is in radians, clockwise from the right.
fn at_bearing(radius: F64, angle: F64) -> Vec2<F64> { vec2(angle.cos(), angle.sin()) * radius }
