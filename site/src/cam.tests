import ./helpers { motion_of, resting_height, two_pecks, usual_rig }

test "a motion that never moves makes a circle of the base radius, however high it's drawn" {
  wheel = Cam(motion_of([(0, 9.0), (90, 9.0)]), usual_rig(), 20)
  expect wheel.outline().all(point => point.length().is_near(20.0, 1e-9))
  expect wheel.curvatures(100).0.is_near(1.0 / 26.0, 1e-12)
}

test "the cam turns clockwise, so what comes up at 90° starts on the left" {
  outline = Cam(motion_of([(0, 0.0), (90, 10.0)]), usual_rig(), 20).outline()
  expect (outline[0] - vec2(0.0, -20.0)).length() < 1e-9
  expect (outline[180] - vec2(-30.0, 0.0)).length() < 1e-9
}

test "a delay of 90° brings that lobe up at 180°, so it starts at the bottom" {
  outline = Cam(motion_of([(0, 0.0), (90, 10.0)]), usual_rig(), 20, delay: 90).outline()
  expect (outline[180] - vec2(-20.0, 0.0)).length() < 1e-9
  expect (outline[360] - vec2(0.0, 30.0)).length() < 1e-9
}

test "a roller that's lowered onto the outline rests at the height that was asked for" {
  roller: RollerDiameter = each(4, 12, 24)
  outline = Cam(two_pecks(), usual_rig(roller), 30).outline()
  radius = F64(roller) / 2.0
  for step in 0..steps_per_turn {
    wanted = 30.0 + radius + F64(two_pecks().leaving(step).height) / 1e6
    expect resting_height(outline, F64(step) / 2.0, radius).is_near(wanted, 1e-6)
  }
}

test "the curvature is that of a circle through three places that the roller's center passes" {
  cam = Cam(two_pecks(), usual_rig(), 25)
  step: Step = each(10, 50, 90, 130, 190, 500)
  centers = [step - 1, step, step + 1].map(at => wound_back(vec2(0.0, -cam.reach(at)), at))
  (a, b, c) = (centers[1] - centers[0], centers[2] - centers[1], centers[2] - centers[0])
  measured = 2.0 * b.cross(a) / (a.length() * b.length() * c.length())
  expect cam.curvatures(step).0.is_near(measured, 1e-4)
}

test "the edge of a pause has a curvature for each side" {
  // The fall ends with a second derivative of 6 × 10 mm / (50°)², which is 78.79.
  (least, most) = Cam(two_pecks(), usual_rig(), 24).curvatures(400)
  expect least.is_near((30.0 - 78.79) / 900.0, 1e-4) and most.is_near(1.0 / 30.0, 1e-9)
}

test "a pause is an arc round the axle, so the roller neither rises nor falls on it" {
  outline = Cam(motion_of([(0, 1.0), (90, 8.3), (200, 8.3)]), usual_rig(), 20).outline()
  expect outline[180..401].all(point => point.length().is_near(27.3, 1e-9))
}
