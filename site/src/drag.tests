import ./design { example }
import ./helpers { motion_of, motion_through, two_pecks }

// The graph here has 2 pixels to a degree, and 10 to a millimeter.
fn at(degrees: F64, millimeters: F64) -> Pointer {
  Pointer { x: degrees * 2.0, y: 300.0 - millimeters * 10.0, width: 720.0, height: 300.0 }
}

// A press that comes after no typing.
fn pressed(motion: Motion, pointer: Pointer, delay: Delay = 0) -> Drag? {
  plan = Plan { ..example(:bird).cams[0], motion, delay }
  Drag.start(plan, plan, pointer)
}

fn dragged(motion: Motion, from: Pointer, to: Pointer, delay: Delay = 0) -> Motion {
  var drag = pressed(motion, from, delay: delay) else panic("nothing was held")
  drag.follow(to)
}

test "a point that's held off center moves as far as the pointer, to half a millimeter" {
  moved = dragged(two_pecks(), at(54.0, 11.0), at(64.0, 16.4))
  expect moved.points[1] == Point { angle: 60, height: 15.5 }
}

test "a click with a shaky hand moves nothing" {
  fine = motion_of([(0, 0.0), (90, 12.3)])
  expect dragged(fine, at(90.0, 12.3), at(91.0, 12.2)) == fine
}

test "a point that comes near its neighbor's height makes a pause" {
  moved = dragged(motion_of([(0, 0.0), (90, 12.3), (180, 5.0)]), at(180.0, 5.0), at(180.0, 11.8))
  expect moved.points[2].height == 12.3 and moved.is_pause(1)
}

test "a point levels with the neighbor after it too, whether it's dragged or new" {
  hills = motion_of([(0, 0.0), (90, 5.0), (180, 12.3)])
  expect dragged(hills, at(90.0, 5.0), at(90.0, 11.8)).points[1].height == 12.3
  expect dragged(hills, at(130.0, 11.8), at(130.0, 11.8)).points[2].height == 12.3
  expect dragged(hills, at(130.0, 11.6), at(130.0, 11.6)).points[2].height == 11.5
}

test "a point that's dragged sideways isn't pulled to its neighbor's height" {
  low = motion_of([(0, 0.0), (100, 0.4), (200, 10.0)])
  expect dragged(low, at(100.0, 0.4), at(120.0, 0.4)).points[1] == Point { angle: 120, height: 0.4 }
}

test "a height is kept up to a quarter of a millimeter either way, and snaps beyond that" {
  plateau = motion_of([(0, 0.0), (30, 12.3), (60, 0.0), (80, 12.3), (140, 12.3)])
  (angle, index) = each((30.0, 1), (110.0, 3))
  press = at(angle, 12.3)
  heights = [2.6, 2.5, -2.5, -2.6].map(down => {
    dragged(plateau, press, Pointer {
      ..press,
      x: press.x + 20.0,
      y: press.y + down,
    }).points[index].height
  })

  expect heights == [12.0, 12.3, 12.3, 12.5]
}

test "the dot at 360° is the first point" {
  expect dragged(two_pecks(), at(360.0, 0.0), at(300.0, 4.0)).points[0]
    == Point { angle: 0, height: 4.0 }
}

test "a pause is dragged as one, and only up or down" {
  moved = dragged(two_pecks(), at(280.0, 0.5), at(240.0, 3.5))
  expect moved == motion_of([(0, 3.0), (50, 10.0), (100, 0.0), (150, 10.0), (200, 3.0)])
}

test "a press anywhere else adds a point, if there's room" {
  expect dragged(two_pecks(), at(280.0, 6.1), at(280.0, 6.1)).points[5]
    == Point { angle: 280, height: 6.0 }
  expect pressed(two_pecks(), at(52.0, 25.0)) is none
}

test "at any delay, a drag does what it would have done that much earlier" (delay: Delay) {
  // These hold the first point, another, a pause and a new point.
  (angle, height) = each((0, 0.0), (150, 10.0), (280, 0.5), (280, 6.1))
  (across, up) = each((20.0, 0.0), (-200.0, 3.0), (200.0, 3.0))
  (early, late) = (F64(angle), F64((angle + delay) % 360))
  expect dragged(two_pecks(), at(late, height), at(late + across, height + up), delay: delay)
    == dragged(two_pecks(), at(early, height), at(early + across, height + up))
}

test "the dot at 360° is whichever point the delay has brought to 0°" {
  moved = dragged(two_pecks(), at(360.0, 10.0), at(350.0, 10.0), delay: 210)
  expect moved.points[3] == Point { angle: 140, height: 10.0 }
}

test "whatever is held, and wherever it has been, a level pointer leaves every height alone" (
  heights: [Height; 3],
  degrees: u16,
  detour: i8,
) {
  motion = motion_of([(0, heights[0]), (90, heights[1]), (180, heights[1]), (270, heights[2])])

  // These hold the first point at each end, a pause's end, the pause, a lone point and a new one.
  (angle, level) = each((0.0, 0), (360.0, 0), (90.0, 1), (135.0, 1), (270.0, 2), (225.0, 0))
  press = at(angle, in_millimeters(heights[level]))
  var drag = pressed(motion, press) else panic("nothing was held")
  before = drag.follow(press).points.map(point => point.height)
  _ = drag.follow(Pointer { ..press, y: press.y + F64(detour) })
  for wobble in [0.0, -2.4, 2.4] {
    moved = drag.follow(Pointer { ..press, x: F64(degrees % 360) * 2.0, y: press.y + wobble })
    expect moved.points.map(point => point.height) == before
  }
}

test "a drag can go anywhere without a panic" (
  points: List<Point>,
  x: u16,
  y: u8,
  dx: i16,
  dy: i16,
  delay: Delay,
) {
  motion = motion_through(points)
  press = Pointer { x: F64(x % 760) - 20.0, y: F64(y) - 20.0, width: 720.0, height: 215.0 }
  var drag = pressed(motion, press, delay: delay) else return
  moved = drag.follow(Pointer { ..press, x: F64(dx), y: F64(dy) })
  expect motion.points.size <= moved.points.size <= motion.points.size + 1
}

test "once typing has moved the points, a press holds what she saw, or else what's there now" {
  seen = Plan { ..example(:bird).cams[0], motion: two_pecks() }
  sloped = Plan {
    ..seen,
    motion: motion_of([(0, 0.0), (50, 10.0), (100, 0.0), (150, 10.0), (200, 3.0)]),
  }

  delayed = Plan { ..seen, delay: 130 }
  for (now, pointer, grip, index) in [
    (seen, at(280.0, 0.5), Grip.pause, 4),
    (delayed, at(280.0, 0.5), Grip.pause, 4),
    (delayed, at(50.0, 10.0), Grip.point, 1),

    // The pause has gone, so this is a new point.
    (sloped, at(280.0, 0.5), Grip.point, 5),

    // She saw nothing here, but the second peck has come to it.
    (delayed, at(280.0, 10.0), Grip.point, 3),
  ] {
    drag = Drag.start(seen, now, pointer) else panic("nothing was held")
    expect drag.grip == grip and drag.index == index
    expect (drag.original == now.motion) == (index < 5)
  }
}
