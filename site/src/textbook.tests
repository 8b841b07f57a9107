// A plain model of the curve and the checks, in floats, to compare the program with. It's a Hermite
// cubic and the usual formulas for a roller on a rod, and it calls none of the code that it checks.
import ./cam { Rig }
import ./motion { Point }
import ./polygon { Corner }

// The rod at one half degree of the crank, in millimeters and radians. A point has one of these for
// each side.
pub data Station { step: Int, lift: F64, rise: F64, bend: F64 }

pub fn stations_of(points: [Point], delay: Int) -> List<Station> {
  count = points.size
  angles = points.map(point => Int(point.angle)) + [360]
  heights = points.map(point => F64(point.height.units) / 10.0)
  lowest = heights.min() else panic("there's always a point")
  widths = List.filled_by(count, i => F64(angles[i + 1] - angles[i]).to_radians())
  slopes = List.filled_by(count, i => (heights[(i + 1) % count] - heights[i]) / widths[i])
  speeds = List.filled_by(count, i => speed_between(slopes[(i + count - 1) % count], slopes[i]))

  var stations = List<Station>()
  for i in 0..count {
    (start, end) = (speeds[i], speeds[(i + 1) % count])
    square = (3.0 * slopes[i] - 2.0 * start - end) / widths[i]
    cube = (start + end - 2.0 * slopes[i]) / (widths[i] * widths[i])
    for step in 2 * angles[i]..=2 * angles[i + 1] {
      x = (F64(step) / 2.0 - F64(angles[i])).to_radians()
      stations.push(Station {
        step: (step + 2 * delay) % 720,
        lift: heights[i] - lowest + x * (start + x * (square + x * cube)),
        rise: start + x * (2.0 * square + 3.0 * x * cube),
        bend: 2.0 * square + 6.0 * x * cube,
      })
    }
  }

  stations
}

fn speed_between(before: F64, after: F64) -> F64 {
  if before * after <= 0.0 { return 0.0 }
  size = min((before + after).abs() / 2.0, 2.0 * min(before.abs(), after.abs()))
  if before > 0.0 { size } else { -size }
}

// `curvature` is that of the path of the roller's center, and is positive round a peak.
pub data Shape { reach: F64, slope: F64, curvature: F64, wall: F64 }

pub fn shape_at(station: Station, rig: Rig, base: Int) -> Shape {
  Station { lift, rise, bend, .. } = station
  radius = F64(rig.roller) / 2.0
  reach = F64(base) + radius + lift
  lean = rise.atan2(reach)
  to_wood = (reach * reach + radius * radius - 2.0 * reach * radius * lean.cos()).sqrt()
  Shape {
    reach,
    slope: if rig.common.is_one_way and lean < 0.0 { 0.0 } else { lean.abs().to_degrees() },
    curvature: (reach * reach + 2.0 * rise * rise - reach * bend) / reach.hypot(rise).pow(3.0),
    wall: to_wood - F64(rig.common.axle) / 2.0,
  }
}

// How far the program may differ, since it rounds to whole nanometers. That leaves a speed within
// 8 nm a step, or 0.001 mm a radian, and an acceleration within 8 nm a step squared, or 0.1 mm a
// radian squared.
pub fn Shape.slope_error(self) -> F64 { (0.001 / @reach).to_degrees() }
pub const wall_error = 0.001

// The first part comes from the acceleration, and the second from the speed.
pub fn Shape.curvature_error(self) -> F64 {
  0.1 / (@reach * @reach) + @curvature.abs() * 0.0015 / @reach
}

pub type Judgment = passes | too_close_to_call | fails_a_check

// The limits are those in README.md's table.
pub fn judge(stations: [Station], rig: Rig, base: Int) -> Judgment {
  radius = F64(rig.roller) / 2.0
  var judgment = Judgment.passes
  for station in stations {
    shape = shape_at(station, rig, base)

    // What each check has to spare, as a multiple of what rounding could account for.
    least = min(
      min(
        (F64(rig.common.slope_limit) - shape.slope) / shape.slope_error(),
        (shape.wall - 4.0) / wall_error,
      ),
      min(shape.curvature + 1.0 / radius, 1.0 / (radius + 1.0) - shape.curvature)
        / shape.curvature_error(),
    )

    if least < -1.0 { return :fails_a_check }
    if least < 1.0 { judgment = :too_close_to_call }
  }

  judgment
}

// The width of the thinnest lobe in millimeters, if one is too thin by README.md's rule.
pub fn thinnest_lobe(corners: [Corner]) -> F64? {
  edges = List.filled_by(corners.size, i => distance(corners[i], corners[(i + 1) % corners.size]))
  whole = edges.sum()
  var widths = List<F64>()
  for from in 0..corners.size {
    var along = 0.0
    for to in from + 1..corners.size {
      along += edges[to - 1]
      across = distance(corners[from], corners[to])
      if across < 4000.0 and along >= 20_000.0 and whole - along >= 20_000.0 {
        widths.push(across / 1000.0)
      }
    }
  }

  widths.min()
}

fn distance(a: Corner, b: Corner) -> F64 { F64((a.x - b.x).pow(2) + (a.y - b.y).pow(2)).sqrt() }
