import ./cam { BaseRadius, Cam, Rig }
import ./helpers { motion_of }
import ./template { offer }

fn disc(radius: BaseRadius) -> Template {
  :offered(template) = offer(Cam(motion_of([(0, 0.0)]), Rig {}, radius)) else panic("refused")
  template
}

test "a small cam is in the middle of one sheet" {
  expect blank_for(disc(20)).across == Span { start: -21, length: 42 }
  expect sheets_for(disc(20)).across == Span { start: -90, length: 180 }
  expect sheets_for(disc(20)).down == Span { start: -95, length: 190 }
}

test "a cam that's too wide for one sheet takes two, and the largest takes four" {
  expect sheets_for(disc(81)).across.length == 180
  expect (sheets_for(disc(82)).across.length, sheets_for(disc(82)).down.length) == (360, 190)
  expect (sheets_for(disc(150)).across.length, sheets_for(disc(150)).down.length) == (360, 380)
}

test "the file is measured in millimeters, and has the outline and the axle's hole" {
  file = cutting_file(disc(20), 3.5)
  expect file.contains(`width="58mm" height="58mm" viewBox="-29 -29 58 58"`)
  expect file.contains(`d="M 0.000,-20.000 -0.175,-19.999 `) and file.contains(`0.175,-19.999 Z"`)
  expect file.contains(`<circle stroke="red" r="3.5"/>`)
}
