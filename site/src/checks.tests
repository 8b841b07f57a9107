import ./helpers { motion_of, motion_through, two_pecks, usual_rig }
import ./motion { Point }
import ./textbook { shape_at, stations_of, wall_error }

fn failing(cam: Cam) -> List<Check> { Check.all.filter(check => not check.passes(cam)) }

test "half way up a peck, the slope is what the textbook formula gives" {
  // The rod rises at 1.5 × 10 mm / 50°, which is 17.19 mm a radian, and it's 20 + 6 + 5 mm out.
  expect Check.slope.reading(Cam(two_pecks(), usual_rig(), 20), 50).is_near(29.008, 0.001)
}

test "both sides of both pecks jam on a small cam, but only the rises if it's cranked one way" {
  both_ways = Check.slope.zones(Cam(two_pecks(), usual_rig(), 16))
  expect both_ways.map(zone => zone.first / 100) == [0, 1, 2, 3]
  expect both_ways[1] == Zone { first: 200 - both_ways[0].last, last: 200 - both_ways[0].first }
  one_way = Check.slope.zones(Cam(two_pecks(), usual_rig(is_one_way: true), 16))
  expect one_way == [both_ways[0], both_ways[2]]
}

test "a hollow has to have twice the roller's radius" {
  // In a valley, the roller's center turns on a radius of reach² / (78.79 - reach).
  tight = Cam(two_pecks(), usual_rig(roller: 40), 10)
  expect Check.hollow.reading(tight, 200).is_near(900.0 / 48.79 + 20.0, 0.01)
  expect not Check.hollow.passes(tight)
  expect Check.hollow.passes(tight.resized(11))
}

test "a peak that's sharper than the roller makes the outline run backward" {
  // At the top, the roller's center turns on a radius of reach² / (78.79 + reach).
  expect Check.peak.reading(Cam(two_pecks(), usual_rig(), 20), 100)
    .is_near(1296.0 / 114.79 - 6.0, 0.01)
  expect Check.peak.reading(Cam(two_pecks(), usual_rig(roller: 40), 10), 100) < 0.0
}

test "a round cam only needs 4 mm of wood round its axle" {
  wheel = Cam(motion_of([(0, 0.0)]), usual_rig(axle: 8), 8)
  expect failing(wheel) == []
  expect failing(wheel.resized(7)) == [Check.wall]
  expect Check.wall.zones(wheel.resized(7)) == [Zone { first: 0, last: 719 }]
  expect Check.hollow.reading(wheel, 0) == F64.infinity()
}

test "a finding has the worst reading, and where it is" {
  findings = inspect(Cam(motion_of([(0, 0.0), (200, 10.0), (250, 0.0)]), usual_rig(), 20))
  expect findings.map(finding => finding.check) == [:slope, :hollow, :peak, :wall]
  expect 450 <= findings[0].worst_step <= 465 and 29.0 < findings[0].worst < 30.0
  expect findings[1].worst_step == 500 and findings[2].worst_step == 400
  expect findings[3].worst == 17.0
}

test "every reading at every step agrees with the textbook" (
  points: List<Point>,
  rig: Rig,
  base: BaseRadius,
  delay: Delay,
) {
  motion = motion_through(points)
  cam = Cam(motion, rig, base, delay: delay)
  radius = F64(rig.roller) / 2.0
  var inward = List.filled(720, 0.0), outward = List.filled(720, 0.0)
  var errors = List.filled(720, 0.0)
  for station in stations_of(motion.points, delay) {
    (step, shape) = (station.step, shape_at(station, rig, base))
    expect cam.reach(step).is_near(shape.reach, 0.001)
    expect Check.slope.reading(cam, step).is_near(shape.slope, shape.slope_error())
    expect Check.wall.reading(cam, step).is_near(shape.wall, wall_error)

    // At a point, it's the tighter of its two sides that counts.
    inward[step] = max(inward[step], -shape.curvature)
    outward[step] = max(outward[step], shape.curvature)
    errors[step] = max(errors[step], shape.curvature_error())
  }

  for step in 0..720 {
    expect (1.0 / (Check.hollow.reading(cam, step) - radius)).is_near(inward[step], errors[step])
    expect (1.0 / (Check.peak.reading(cam, step) + radius)).is_near(outward[step], errors[step])
  }
}

test "it makes no difference which point the turn starts at" (points: List<Point>, rig: Rig) {
  motion = motion_through(points)
  start = motion.points[motion.points.size / 2].angle
  shifted =
    motion.points.map(point => Point { ..point, angle: (point.angle - start).floor_mod(360) })
  turned = Motion.of(shifted.sorted_by(point => point.angle)) else panic("badly spaced")
  (cam, turned_cam) = (Cam(motion, rig, 25), Cam(turned, rig, 25))
  for check in Check.all {
    for step in 0..720 {
      expect check.reading(turned_cam, step) == check.reading(cam, (step + 2 * start) % 720)
    }
  }
}
