// The design that's being worked on, and all that follows from it.
import ./design { first_design }

pub var design = first_design()

pub live cam = @design.cam()
pub live outline = @cam.outline()
