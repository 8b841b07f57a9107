// The file for a laser cutter or a router, with the cams in a row and each cut's middle in red.
import codec
import ./blank { blank_for }
import ./design { Design }
import ./kerf { CutWidth }
import ./kit { Kit }
import ./marks
import ./paths { path_of }
import ./toolpath { Toolpath }
import ./wording { Caption, allowance, caption, gluing }

// The millimeters between two cams' blanks, and round the whole row.
const gap = 8
const border = 8

// How far along a row each cam's axle is, in whole millimeters from the first.
fn places_in_row(paths: [Toolpath]) -> List<Int> {
  claim result.size == paths.size
  claim are_apart(paths, result)

  var places = List<Int>(), right = 0
  for index, path in paths {
    invariant places.size == index and are_apart(paths, places)
    invariant every earlier in 0..index {
      every corner in paths[earlier].corners { places[earlier] * 1000 + corner.x < right * 1000 }
    }

    across = blank_for(path.corners).across
    place = if index == 0 { 0 } else { right + gap - across.start }
    places.push(place)
    right = place + across.end()
  }

  places
}

// Each outline that has a place is at least 5 mm to the right of all the earlier ones.
spec fn are_apart(paths: [Toolpath], places: [Int]) -> Bool {
  every later in 0..places.size {
    every earlier in 0..later {
      every a in paths[earlier].corners {
        every b in paths[later].corners {
          places[earlier] * 1000 + a.x + 5_000 <= places[later] * 1000 + b.x
        }
      }
    }
  }
}

pub fn cutting_file(kit: Kit, cut_width: CutWidth) -> Text {
  paths = kit.templates.map(template => Toolpath(template, cut_width))
  (blanks, places) = (paths.map(path => blank_for(path.corners)), places_in_row(paths))
  last = blanks.size - 1
  var top = 0, bottom = 0
  for blank in blanks {
    (top, bottom) = (min(top, blank.down.start), max(bottom, blank.down.end()))
  }

  (left, right) = (blanks[0].across.start, places[last] + blanks[last].across.end())
  (width, height) = (right - left + 2 * border, bottom - top + 2 * border)
  view_box = "{left - border} {top - border} {width} {height}"
  groups = List.filled_by(places.size, index => {
    group_for(kit.design, index, paths[index], places[index], cut_width)
  })

  """
    <svg xmlns="http://www.w3.org/2000/svg" width="{width}mm" height="{height}mm" viewBox="{view_box}">
      <desc>{description(kit.design, cut_width)}</desc>
    {groups.join("\n")}
    </svg>
    """
}

fn group_for(
  design: Design,
  index: Size,
  outline: Toolpath,
  place: Int,
  cut_width: CutWidth,
) -> Text {
  axle_radius = design.common.axle_radius()
  (hole_color, hole_radius) = match kerf.hole_radius(design.common.axle, cut_width) {
    some(micrometers) => ("red", F64(micrometers) / 1000.0)
    none => ("blue", axle_radius)
  }

  var engraved: List<Text> = [marks.zero_mark(axle_radius), marks.arrow_round(axle_radius)]
  if design.has_several() { engraved.push(marks.number(index, axle_radius)) }
  blue = engraved.map(path => "    <path stroke=\"blue\" d=\"{path}\"/>")
  """
      <g fill="none" stroke-width="0.1" transform="translate({place} 0)">
        <path stroke="red" d="{path_of(outline.corners)}"/>
        <circle stroke="{hole_color}" r="{hole_radius}"/>
    {blue.join("\n")}
      </g>
    """
}

// The file often goes to someone who hasn't seen the printout.
fn description(design: Design, cut_width: CutWidth) -> Text {
  var lines = List<Text>()
  for index in 0..design.cams.size {
    Caption { title, sizes, warnings, turning } = caption(design, index)
    if design.has_several() { lines.push(title) }
    lines += [sizes] + warnings + [turning]
  }

  if design.has_several() { lines.push(gluing) }
  lines.push("Red is cut and blue is engraved.")
  lines += allowance(design.common.axle, cut_width)
  codec.escape_markup(lines.join("\n"), ascii_set("&<>"))
}
