// The width of the wood that a laser or a router takes away as it cuts.
import ./cam { AxleDiameter }

pub type Hundredths = Decimal(2)

// It's in millimeters.
pub type CutWidth = Hundredths where 0.0 <= it <= 10.0

pub fn nearest_width(millimeters: F64) -> CutWidth {
  rounded = Hundredths.from_float(millimeters.clamp(0.0, 10.0), :half_up)
  rounded else panic("that isn't a number")
}

// How far the cut reaches to either side of its middle, in micrometers.
pub fn half_of(width: CutWidth) -> Int { width.units * 5 }

// The radius of the circle that cuts the axle's hole, in micrometers. There's none if the cut is
// too wide, and the hole has to be drilled.
pub fn hole_radius(axle: AxleDiameter, width: CutWidth) -> Int? {
  claim (result is none) == (width >= Hundredths(axle))
  claim if result is some(radius) { radius > 0 and 2 * radius + width.units * 10 == axle * 1000 }

  radius = axle * 500 - half_of(width)
  if radius > 0 { radius } else { none }
}

// With no zeros on the end, such as "0.2" or "10".
pub fn written(width: CutWidth) -> Text { "{F64(width)}" }
