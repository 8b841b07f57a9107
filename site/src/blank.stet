// The rectangle of wood that a cam is cut from, which the sheets and the file are laid out round.
import ./polygon { Corner }

// A stretch of one axis, in whole millimeters from the axle.
pub data Span { start: Int, length: Int }

pub fn Span.end(self) -> Int { @start + @length }

spec fn holds(span: Span, micrometers: Int) -> Bool {
  span.start * 1000 < micrometers < (span.start + span.length) * 1000
}

pub data Area { across: Span, down: Span }

pub spec fn covers(area: Area, corners: [Corner]) -> Bool {
  every corner in corners { holds(area.across, corner.x) and holds(area.down, corner.y) }
}

// The smallest rectangle of whole millimeters that has the outline inside it.
pub fn blank_for(corners: [Corner]) -> Area {
  claim covers(result, corners)

  var left = 0, right = 0, top = 0, bottom = 0
  for corner in corners {
    (left, right) = (min(left, corner.x), max(right, corner.x))
    (top, bottom) = (min(top, corner.y), max(bottom, corner.y))
  }

  Area { across: span_round(left, right), down: span_round(top, bottom) }
}

fn span_round(least: Int, most: Int) -> Span {
  start = (least - 1).floor_div(1000)
  Span { start, length: (most + 1).ceil_div(1000) - start }
}
