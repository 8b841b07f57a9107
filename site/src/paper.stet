// Spreads a template over the printed sheets, at its true size.
import ./blank { Area, Span, blank_for, covers }
import ./template { Template }

// The part of a sheet that's drawn on, in millimeters. It fits both A4 and Letter.
pub const frame_width = 180
pub const frame_height = 190

// The least that's left between a cam and the outside of its frames.
const margin = 8

// The area that the sheets make when they're laid edge to edge, with the cam in its middle.
pub fn sheets_for(template: Template) -> Area {
  claim covers(result, template.corners)
  claim result.across.length % frame_width == 0 and result.down.length % frame_height == 0

  Area { across, down } = blank_for(template.corners)
  Area { across: widened(across, frame_width), down: widened(down, frame_height) }
}

fn widened(span: Span, frame: Int) -> Span {
  length = (span.length + 2 * margin).ceil_div(frame) * frame
  Span { start: span.start - (length - span.length) / 2, length }
}
