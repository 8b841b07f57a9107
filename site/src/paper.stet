// Lays a template out at its true size, on paper or in a file.
import codec
import math { pi }
import vectors { Vec2, vec2 }
import ./design { Design }
import ./paths
import ./polygon { Corner }
import ./template { Template }
import ./wording { Caption, caption }

// The part of a sheet that's drawn on, in millimeters. It fits both A4 and Letter.
pub const frame_width = 180
pub const frame_height = 190

const margin = 8

// A stretch of one axis, in whole millimeters from the axle.
pub data Span { start: Int, length: Int }

spec fn holds(span: Span, micrometers: Int) -> Bool {
  span.start * 1000 < micrometers < (span.start + span.length) * 1000
}

pub data Area { across: Span, down: Span }

spec fn covers(area: Area, corners: [Corner]) -> Bool {
  every corner in corners { holds(area.across, corner.x) and holds(area.down, corner.y) }
}

// The smallest rectangle of whole millimeters that has the outline inside it.
pub fn blank_for(template: Template) -> Area {
  claim covers(result, template.corners)

  var left = 0, right = 0, top = 0, bottom = 0
  for corner in template.corners {
    (left, right) = (min(left, corner.x), max(right, corner.x))
    (top, bottom) = (min(top, corner.y), max(bottom, corner.y))
  }

  Area { across: span_round(left, right), down: span_round(top, bottom) }
}

fn span_round(least: Int, most: Int) -> Span {
  start = (least - 1).floor_div(1000)
  Span { start, length: (most + 1).ceil_div(1000) - start }
}

// The area that the sheets make when they're laid edge to edge, with the cam in its middle.
pub fn sheets_for(template: Template) -> Area {
  claim covers(result, template.corners)
  claim result.across.length % frame_width == 0 and result.down.length % frame_height == 0

  Area { across, down } = blank_for(template)
  Area { across: widened(across, frame_width), down: widened(down, frame_height) }
}

fn widened(span: Span, frame: Int) -> Span {
  length = (span.length + 2 * margin).ceil_div(frame) * frame
  Span { start: span.start - (length - span.length) / 2, length }
}

// The outline as an SVG path in millimeters, with every micrometer that was checked.
pub fn path_of(template: Template) -> Text {
  corners = template.corners.map(corner => "{millimeters(corner.x)},{millimeters(corner.y)}")
  "M {corners.join(" ")} Z"
}

fn millimeters(micrometers: Int) -> Text { (F64(micrometers) / 1000.0).to_fixed(3) }

// A file for a laser cutter or a router, with the cuts in red. A line toward 0° and an arrow for
// the way that it turns are in blue.
pub fn cutting_file(template: Template, design: Design) -> Text {
  axle_radius = F64(design.common.axle) / 2.0
  Area { across, down } = blank_for(template)
  (width, height) = (across.length + 2 * margin, down.length + 2 * margin)
  view_box = "{across.start - margin} {down.start - margin} {width} {height}"
  """
    <svg xmlns="http://www.w3.org/2000/svg" width="{width}mm" height="{height}mm" viewBox="{view_box}">
      <desc>{description(design)}</desc>
      <g fill="none" stroke-width="0.1">
        <path stroke="red" d="{path_of(template)}"/>
        <circle stroke="red" r="{axle_radius}"/>
        <path stroke="blue" d="{zero_mark(axle_radius)}"/>
        <path stroke="blue" d="{arrow_round(axle_radius)}"/>
      </g>
    </svg>
    """
}

// A line straight above the hole, in the 4 mm of wood that every cam has there.
pub fn zero_mark(axle_radius: F64) -> Text { "M 0 {-axle_radius - 1.0} v -2.5" }

// It runs clockwise under the hole, from its right to its left, so it's far from the line toward
// 0°. It keeps to the middle of the 4 mm of wood that every cam has there.
fn arrow_round(axle_radius: F64) -> Text {
  radius = axle_radius + 2.0
  shaft = List.filled_by(37, i => at_bearing(radius, F64(i) / 36.0 * pi))
  barbs = pi - 1.5 / radius
  head = [at_bearing(radius - 0.9, barbs), at_bearing(radius, pi), at_bearing(radius + 0.9, barbs)]
  "{paths.through(shaft)} {paths.through(head)}"
}

// The angle is in radians, clockwise from the right.
fn at_bearing(radius: F64, angle: F64) -> Vec2<F64> { vec2(angle.cos(), angle.sin()) * radius }

// The file often goes to someone who hasn't seen the printout.
fn description(design: Design) -> Text {
  Caption { sizes, warnings, turning } = caption(design, 0)
  lines = [sizes] + warnings + [turning, "Red is cut and blue is engraved."]
  codec.escape_markup(lines.join("\n"), ascii_set("&<>"))
}
