import ./cam { BaseRadius, Rig }
import ./helpers {
  motion_of, motion_through, narrow_lobe, necked_lobe, template_of, two_pecks, usual_rig,
}
import ./motion { Delay, Point }
import ./textbook { thinnest_lobe }

test "the template has the base radius at 0°, and a peck's full height at 50°" {
  template = template_of(Cam(two_pecks(), usual_rig(), 20))
  expect template.corners[0] == Corner { x: 0, y: -20_000 }
  expect template.corners[100] == Corner { x: -22_981, y: -19_284 }
}

test "a cam that would only jam is still offered" {
  cam = Cam(two_pecks(), usual_rig(), 12)
  expect not Check.slope.passes(cam) and offer(cam) is :offered(_)
}

test "an outline with a loop at its peak is refused" {
  cam = Cam(two_pecks(), usual_rig(roller: 40), 10)
  expect not is_simple(corners_of(cam))
  expect offer(cam) == :refused(:sharp_peak)
}

test "a lobe whose flanks cross at its neck is refused, though its peak and its wall pass" {
  cam = Cam(necked_lobe(), usual_rig(roller: 9, axle: 3), 8)
  expect Check.peak.passes(cam) and Check.wall.passes(cam)
  expect offer(cam) == :refused(:crossing)

  // The lobe points straight down, so the flank that lifts the roller belongs left of the middle.
  expect corners_of(cam)[320..360].any(corner => corner.x > 0)
  expect corners_of(cam.resized(9))[320..360].all(corner => corner.x < 0)
  for base in 9..=14 { expect offer(cam.resized(base)) is :refused(:thin_lobe(_)) }
  expect offer(cam.resized(15)) is :offered(_)
}

test "a narrow lobe is refused until it's 4 mm across" {
  cam = Cam(narrow_lobe(), usual_rig(roller: 7, axle: 3), 12)
  expect offer(cam) is :offered(_) and thinnest_lobe(corners_of(cam)) is none
  expect thinnest_lobe(corners_of(cam.resized(6)))?.to_fixed(3) == "0.002"
  expect thinnest_lobe(corners_of(cam.resized(11)))?.to_fixed(1) == "3.4"
  for base in [6, 11] {
    expect offer(cam.resized(base)) == :refused(:thin_lobe(Neck { earlier: 319, later: 401 }))
  }
}

test "a crossing or a thin lobe is found at any delay, even where it lies across 0°" {
  delay: Delay = each(1, 45, 160, 180, 200, 359)
  cam = Cam(necked_lobe(), usual_rig(roller: 9, axle: 3), 8, delay: delay)
  expect offer(cam) == :refused(:crossing)
  expect offer(cam.resized(14)) is :refused(:thin_lobe(_)) and offer(cam.resized(15)) is :offered(_)
}

test "a sharp peak or a thin wall is the reason that's given, though a lobe is too thin as well" {
  (rig, reason) = each(
    (usual_rig(roller: 12, axle: 3), Refusal.sharp_peak),
    (usual_rig(roller: 7, axle: 12), Refusal.thin_wall),
  )

  cam = Cam(narrow_lobe(), rig, 9)
  expect narrowest_neck(corners_of(cam)) is not none and offer(cam) == :refused(reason)
}

test "a cam that the axle's hole would break is refused" {
  expect offer(Cam(motion_of([(0, 0.0)]), usual_rig(axle: 12), 9)) == :refused(:thin_wall)
}

test "any design is either offered or refused, without a panic" (
  points: List<Point>,
  rig: Rig,
  base: BaseRadius,
  delay: Delay,
) {
  if offer(Cam(motion_through(points), rig, base, delay: delay)) is :offered(template) {
    expect template.corners.all(
      corner => F64(corner.x).hypot(F64(corner.y)) > F64(base) * 1000.0 - 1.0
    )
  }
}
