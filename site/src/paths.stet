import vectors { Vec2 }
import ./polygon { Corner }

// The `d` of an SVG path that joins the points with straight lines. It ends with a line
// of no length, so that a single point still shows as a dot.
pub fn through(points: [Vec2<F64>]) -> Text {
  "M " + points.map(point => "{point.x.to_fixed(2)},{point.y.to_fixed(2)}").join(" ") + " h 0"
}

// The outline as an SVG path in millimeters, with every micrometer that was checked.
pub fn path_of(corners: [Corner]) -> Text {
  points = corners.map(corner => "{millimeters(corner.x)},{millimeters(corner.y)}")
  "M {points.join(" ")} Z"
}

fn millimeters(micrometers: Int) -> Text { (F64(micrometers) / 1000.0).to_fixed(3) }
