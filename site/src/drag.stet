// What a press on the graph takes hold of, and where a drag puts it.
import ./cam { Step, crank_angle, motion_step }
import ./design { Plan }
import ./motion { Delay, Height, Millimeters, Motion, Point, in_millimeters, tallest }
import ./stretch { steps_per_degree }

// These are in pixels. A press that moves less than `slack` is a click, and changes nothing.
const point_reach = 16.0
const pause_reach = 10.0
const slack = 3.0

// A height that's this many millimeters from a neighbor's becomes the same, which makes a pause.
const magnet = 0.6

// While the pointer is within this many millimeters of the press, up or down, the drag is level.
const level_reach = 0.25

// The pointer's distance from the graph's top left corner, and the graph's size, in pixels.
pub data Pointer { x: F64, y: F64, width: F64, height: F64 }

fn Pointer.degrees(self) -> F64 { @x / @width * 360.0 }
fn Pointer.millimeters(self) -> F64 { (1.0 - @y / @height) * in_millimeters(tallest) }

fn Pointer.step(self, delay: Delay) -> Step {
  motion_step(@degrees().round().to_int_clamped(0, 359) * steps_per_degree, delay)
}

fn Pointer.pixels_from(self, degrees: F64, height: Height) -> F64 {
  across = (degrees - @degrees()) / 360.0 * @width
  across.hypot((in_millimeters(height) - @millimeters()) / in_millimeters(tallest) * @height)
}

pub type Grip = point | pause

// A drag always works from the motion as it was at the press, so it can't gather errors.
pub type Drag {
  grip: Grip,
  pub readonly index: Size,
  original: Motion,
  pressed_at: Pointer,
  has_moved: Bool = false,
}

// Takes hold of a point or a pause, or else adds a point. It's none if there's no room for one.
//
// `seen` is the cam that she aimed at, and `now` is that cam once her typing has taken effect,
// which may have moved its points. She gets what she saw, unless that's nothing, or a pause that
// has gone.
pub fn Drag.start(seen: Plan, now: Plan, pointer: Pointer) -> Drag? {
  require seen.motion.points.size == now.motion.points.size

  for plan in [seen, now] {
    (grip, index) = under_pointer(plan, pointer) else continue
    if grip == :point or now.motion.is_pause(index) {
      return Drag { grip, index, original: now.motion, pressed_at: pointer }
    }
  }

  var motion = now.motion
  step = pointer.step(now.delay)
  under = motion.index_at(step)
  levels = [under, motion.next(under)].map(neighbor => motion.points[neighbor].height)
  height = snapped(pointer.millimeters(), levels)
  index = try motion.add(Point { angle: step / steps_per_degree, height })
  Drag { grip: :point, index, original: motion, pressed_at: pointer }
}

// A pause is given by the index of the point that it starts at.
fn under_pointer(plan: Plan, pointer: Pointer) -> (Grip, Size)? {
  Plan { motion, delay, .. } = plan
  if point_near(motion, pointer, delay) is some(index) { return (:point, index) }

  under = motion.index_at(pointer.step(delay))
  is_near = pointer.pixels_from(pointer.degrees(), motion.points[under].height) <= pause_reach
  if motion.is_pause(under) and is_near { (:pause, under) } else { none }
}

fn point_near(motion: Motion, pointer: Pointer, delay: Delay) -> Size? {
  distances = motion.points.map(point => {
    angle = crank_angle(point.angle, delay)
    distance = pointer.pixels_from(F64(angle), point.height)

    // A point at 0° is drawn at both ends of the graph.
    if angle == 0 { min(distance, pointer.pixels_from(360.0, point.height)) } else { distance }
  })

  nearest = try distances.min()
  if nearest <= point_reach { distances.find(nearest) } else { none }
}

// The motion with what's held moved as far as the pointer has. That's the same at any delay, so a
// point that leaves by one end of the graph comes in at the other.
pub fn Drag.follow(edit self, pointer: Pointer) -> Motion {
  claim identical(self, Drag { ..old self, has_moved: @has_moved })

  // The graph is 30 mm tall, so this is a quarter of a millimeter on it.
  claim if (pointer.y - @pressed_at.y).abs() * 30.0 <= 0.25 * pointer.height {
    has_same_heights(result, @original)
  }

  if (pointer.x - @pressed_at.x).hypot(pointer.y - @pressed_at.y) >= slack { @has_moved = true }
  var moved = @original
  if not @has_moved { return moved }

  held = @original.points[@index]
  angle = F64(held.angle) + pointer.degrees() - @pressed_at.degrees()
  height = in_millimeters(held.height) + pointer.millimeters() - @pressed_at.millimeters()
  neighbors = [@original.previous(@index), @original.next(@index)]
  levels = neighbors.map(neighbor => @original.points[neighbor].height)

  // This doesn't divide, so rounding can't tip a pointer that's right on the limit over it.
  is_level =
    (pointer.y - @pressed_at.y).abs() * in_millimeters(tallest) <= level_reach * pointer.height
  match @grip {
    :point => moved.move(
      @index,
      angle.round().to_int_clamped(0, 360),
      if is_level { held.height } else { snapped(height, levels) },
    )
    :pause => if not is_level { moved.move_pause(@index, snapped(height, [])) }
  }

  moved
}

spec fn has_same_heights(a: Motion, b: Motion) -> Bool {
  a.points.size == b.points.size
    and (every i in 0..a.points.size { a.points[i].height == b.points[i].height })
}

// The nearest of `levels` if it's close, and otherwise the nearest half millimeter on the graph.
fn snapped(millimeters: F64, levels: [Height]) -> Height {
  near = levels.filter(level => (in_millimeters(level) - millimeters).abs() <= magnet)
  if near.min_by(level => (in_millimeters(level) - millimeters).abs()) is some(level) {
    return level
  }

  Millimeters.units((millimeters * 2.0).round().to_int_clamped(0, tallest.units / 5) * 5)
}
