import vectors { Vec2 }

// The `d` of an SVG path that joins the points with straight lines. It ends with a line
// of no length, so that a single point still shows as a dot.
pub fn through(points: [Vec2<F64>]) -> Text {
  "M " + points.map(point => "{point.x.to_fixed(2)},{point.y.to_fixed(2)}").join(" ") + " h 0"
}
