// Where the middle of a cut goes, so that what's left is the cam. Lengths are in micrometers.
import vectors { Vec2, vec2 }
import ./kerf { CutWidth, half_of }
import ./polygon { Corner, first_meeting, nearest_corner, never_meets_itself }
import ./template { Template }

// How far outside a true arc the straight lines that stand for it may go.
const arc_tolerance = 0.5

pub type Toolpath { pub readonly corners: List<Corner> }
  claim never_meets_itself(@corners)

// The line that's half the cut's width outside the template's edge.
pub fn Toolpath.new(template: Template, width: CutWidth) -> Toolpath {
  claim if width == 0.0 { result.corners == template.corners }

  if width == 0.0 { return Toolpath { corners: template.corners } }
  edge = template.corners.map(corner => vec2(F64(corner.x), F64(corner.y)))
  Toolpath { corners: rounded(without_loops(pushed_out(edge, F64(half_of(width))))) }
}

// Moves each side outward, and joins them up again. That leaves loops wherever the outline turns
// inward.
fn pushed_out(outline: [Vec2<F64>], distance: F64) -> List<Vec2<F64>> {
  count = outline.size
  outward = List.filled_by(count, i => {
    side = outline[(i + 1) % count] - outline[i]
    side.perpendicular().normalize() else panic("a template's corners are all different")
  })

  var points = List<Vec2<F64>>()
  for i, corner in outline {
    (before, after) = (outward[(i + count - 1) % count], outward[i])

    // An outline runs counterclockwise as it's drawn, so this is negative round a peak.
    turn = before.cross(after).atan2(before.dot(after))
    if turn > 0.0 {
      points += [corner + before * distance, corner + after * distance]
    } else {
      points += arc_round(corner, before, turn, distance)
    }
  }

  points
}

// The corners of straight lines that touch an arc from outside, so that they never cut into the
// cam.
fn arc_round(center: Vec2<F64>, from: Vec2<F64>, turn: F64, radius: F64) -> List<Vec2<F64>> {
  widest_turn = 2.0 * (radius / (radius + arc_tolerance)).acos()
  count = max(1, (turn.abs() / widest_turn).ceil().to_int() else panic("the radius isn't 0"))
  step = turn / F64(count)
  List.filled_by(count, i => {
    angle = step * (F64(i) + 0.5)
    center + from.rotate(vec2(angle.cos(), angle.sin())) * (radius / (step / 2.0).cos())
  })
}

// The outside of a closed path. Whenever it crosses where it has been, all that's between is
// dropped.
fn without_loops(points: [Vec2<F64>]) -> List<Vec2<F64>> {
  // The highest point can't be in a loop.
  var top = 0
  for i, point in points {
    if point.y < points[top].y { top = i }
  }

  var kept: List<Vec2<F64>> = [points[top]]
  for step in 1..=points.size {
    (from, to) = (kept[kept.size - 1], points[(top + step) % points.size])

    // The last side ends where the first begins, which isn't a crossing.
    for end in (if step == points.size { 2 } else { 1 })..kept.size - 1 {
      point = crossing(kept[end - 1], kept[end], from, to) else continue
      kept.truncate(end)
      kept.push(point)
      break
    }

    if step < points.size { kept.push(to) }
  }

  kept
}

// Where the side from `a` to `b` crosses the one from `c` to `d`.
fn crossing(a: Vec2<F64>, b: Vec2<F64>, c: Vec2<F64>, d: Vec2<F64>) -> Vec2<F64>? {
  if max(a.x, b.x) < min(c.x, d.x) or max(c.x, d.x) < min(a.x, b.x) { return none }
  if max(a.y, b.y) < min(c.y, d.y) or max(c.y, d.y) < min(a.y, b.y) { return none }
  if ((b - a).cross(c - a) > 0.0) == ((b - a).cross(d - a) > 0.0) { return none }
  (start, end) = ((d - c).cross(a - c), (d - c).cross(b - c))
  if (start > 0.0) == (end > 0.0) { return none }
  a.mix(b, start / (start - end))
}

// Rounding can make two corners one, or pinch shut the tip of a notch. Corners are then dropped
// from the shorter way round between the sides that meet, until none do.
fn rounded(points: [Vec2<F64>]) -> List<Corner> {
  claim never_meets_itself(result)

  var corners = points.map(point => nearest_corner(point.x, point.y))
  loop {
    (earlier, later) = first_meeting(corners) else return corners
    _ = corners.remove(if later - earlier <= corners.size / 2 { later } else { earlier })
  }
}
