import ./cam { Cam }
import ./helpers { motion_of, template_of, usual_rig }

test "a small cam is in the middle of one sheet" {
  disc = template_of(Cam(motion_of([(0, 0.0)]), usual_rig(), 20))
  expect blank_for(disc.corners).across == Span { start: -21, length: 42 }
  expect sheets_for(disc).across == Span { start: -90, length: 180 }
  expect sheets_for(disc).down == Span { start: -95, length: 190 }
}

test "a cam that's too wide for one sheet takes two, and the largest takes four" {
  (radius, across, down) = each((81, 180, 190), (82, 360, 190), (150, 360, 380))
  area = sheets_for(template_of(Cam(motion_of([(0, 0.0)]), usual_rig(), radius)))
  expect (area.across.length, area.down.length) == (across, down)
}
