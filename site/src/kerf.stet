// The width of the wood that a laser or a router takes away as it cuts.

pub type Hundredths = Decimal(2)

// It's in millimeters.
pub type CutWidth = Hundredths where 0.0 <= it <= 10.0

// How far the cut reaches to either side of its middle, in micrometers.
pub fn half_of(width: CutWidth) -> Int { width.units * 5 }
