// Lays a template out at its true size, on paper or in a file.
import codec
import ./design { Design }
import ./kerf { CutWidth }
import ./kit { Kit }
import ./marks
import ./polygon { Corner }
import ./template { Template }
import ./toolpath { Toolpath }
import ./wording { Caption, allowance, caption, gluing }

// The part of a sheet that's drawn on, in millimeters. It fits both A4 and Letter.
pub const frame_width = 180
pub const frame_height = 190

const margin = 8

// A stretch of one axis, in whole millimeters from the axle.
pub data Span { start: Int, length: Int }

fn Span.end(self) -> Int { @start + @length }

spec fn holds(span: Span, micrometers: Int) -> Bool {
  span.start * 1000 < micrometers < (span.start + span.length) * 1000
}

pub data Area { across: Span, down: Span }

spec fn covers(area: Area, corners: [Corner]) -> Bool {
  every corner in corners { holds(area.across, corner.x) and holds(area.down, corner.y) }
}

// The smallest rectangle of whole millimeters that has the outline inside it.
pub fn blank_for(corners: [Corner]) -> Area {
  claim covers(result, corners)

  var left = 0, right = 0, top = 0, bottom = 0
  for corner in corners {
    (left, right) = (min(left, corner.x), max(right, corner.x))
    (top, bottom) = (min(top, corner.y), max(bottom, corner.y))
  }

  Area { across: span_round(left, right), down: span_round(top, bottom) }
}

fn span_round(least: Int, most: Int) -> Span {
  start = (least - 1).floor_div(1000)
  Span { start, length: (most + 1).ceil_div(1000) - start }
}

// The area that the sheets make when they're laid edge to edge, with the cam in its middle.
pub fn sheets_for(template: Template) -> Area {
  claim covers(result, template.corners)
  claim result.across.length % frame_width == 0 and result.down.length % frame_height == 0

  Area { across, down } = blank_for(template.corners)
  Area { across: widened(across, frame_width), down: widened(down, frame_height) }
}

fn widened(span: Span, frame: Int) -> Span {
  length = (span.length + 2 * margin).ceil_div(frame) * frame
  Span { start: span.start - (length - span.length) / 2, length }
}

// The outline as an SVG path in millimeters, with every micrometer that was checked.
pub fn path_of(corners: [Corner]) -> Text {
  points = corners.map(corner => "{millimeters(corner.x)},{millimeters(corner.y)}")
  "M {points.join(" ")} Z"
}

fn millimeters(micrometers: Int) -> Text { (F64(micrometers) / 1000.0).to_fixed(3) }

// How far along a row each cam's axle is, in whole millimeters from the first.
fn places_in_row(paths: [Toolpath]) -> List<Int> {
  claim result.size == paths.size
  claim are_apart(paths, result)

  var places = List<Int>(), right = 0
  for index, path in paths {
    invariant places.size == index and are_apart(paths, places)
    invariant every earlier in 0..index {
      every corner in paths[earlier].corners { places[earlier] * 1000 + corner.x < right * 1000 }
    }

    across = blank_for(path.corners).across
    place = if index == 0 { 0 } else { right + margin - across.start }
    places.push(place)
    right = place + across.end()
  }

  places
}

// Each outline that has a place is at least 5 mm to the right of all the earlier ones.
spec fn are_apart(paths: [Toolpath], places: [Int]) -> Bool {
  every later in 0..places.size {
    every earlier in 0..later {
      every a in paths[earlier].corners {
        every b in paths[later].corners {
          places[earlier] * 1000 + a.x + 5_000 <= places[later] * 1000 + b.x
        }
      }
    }
  }
}

// A file for a laser cutter or a router, with the cams in a row and the middle of each cut in red.
pub fn cutting_file(kit: Kit, cut_width: CutWidth) -> Text {
  paths = kit.templates.map(template => Toolpath(template, cut_width))
  (blanks, places) = (paths.map(path => blank_for(path.corners)), places_in_row(paths))
  last = blanks.size - 1
  var top = 0, bottom = 0
  for blank in blanks {
    (top, bottom) = (min(top, blank.down.start), max(bottom, blank.down.end()))
  }

  (left, right) = (blanks[0].across.start, places[last] + blanks[last].across.end())
  (width, height) = (right - left + 2 * margin, bottom - top + 2 * margin)
  view_box = "{left - margin} {top - margin} {width} {height}"
  groups = List.filled_by(places.size, index => {
    group_for(kit.design, index, paths[index], places[index], cut_width)
  })

  """
    <svg xmlns="http://www.w3.org/2000/svg" width="{width}mm" height="{height}mm" viewBox="{view_box}">
      <desc>{description(kit.design, cut_width)}</desc>
    {groups.join("\n")}
    </svg>
    """
}

fn group_for(
  design: Design,
  index: Size,
  outline: Toolpath,
  place: Int,
  cut_width: CutWidth,
) -> Text {
  axle_radius = design.common.axle_radius()
  (hole_color, hole_radius) = match kerf.hole_radius(design.common.axle, cut_width) {
    some(micrometers) => ("red", F64(micrometers) / 1000.0)
    none => ("blue", axle_radius)
  }

  var engraved: List<Text> = [marks.zero_mark(axle_radius), marks.arrow_round(axle_radius)]
  if design.has_several() { engraved.push(marks.number(index, axle_radius)) }
  blue = engraved.map(path => "    <path stroke=\"blue\" d=\"{path}\"/>")
  """
      <g fill="none" stroke-width="0.1" transform="translate({place} 0)">
        <path stroke="red" d="{path_of(outline.corners)}"/>
        <circle stroke="{hole_color}" r="{hole_radius}"/>
    {blue.join("\n")}
      </g>
    """
}

// The file often goes to someone who hasn't seen the printout.
fn description(design: Design, cut_width: CutWidth) -> Text {
  var lines = List<Text>()
  for index in 0..design.cams.size {
    Caption { title, sizes, warnings, turning } = caption(design, index)
    if design.has_several() { lines.push(title) }
    lines += [sizes] + warnings + [turning]
  }

  if design.has_several() { lines.push(gluing) }
  lines.push("Red is cut and blue is engraved.")
  lines += allowance(design.common.axle, cut_width)
  codec.escape_markup(lines.join("\n"), ascii_set("&<>"))
}
