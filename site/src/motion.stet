// The rise and fall that's wanted: a few points, and the smooth curve through them.
import json { Json }
import ./stretch { Chord, Pose, Stretch, steps_per_degree, steps_per_turn }

// Points are kept this many degrees apart, so that every stretch is sampled ten times or more.
pub const least_gap = 5

pub type Millimeters = Decimal(1)
pub const tallest: Millimeters = 30.0

pub type Angle = Int where 0 <= it < 360
pub type Height = Millimeters where 0.0 <= it <= tallest

// How many degrees the motion runs behind the crank.
pub type Delay = Int where 0 <= it <= longest_delay
pub const longest_delay = 359

pub data Point { angle: Angle, height: Height }

// The first point is at 0°. It's also the point at 360°, so there's no second height to disagree.
pub type Motion { pub readonly points: List<Point> }
  claim are_spaced(@points)

pub Motion is Json

fn are_spaced(points: [Point]) -> Bool {
  claim result
    == (points.size > 0
      and points[0].angle == 0
      and (every i in 0..points.size { points[i].angle + least_gap <= angle_after(points, i) }))

  if points.is_empty() or points[0].angle != 0 { return false }
  for i, point in points {
    if point.angle + least_gap > angle_after(points, i) { return false }
  }

  true
}

fn angle_after(points: [Point], index: Size) -> Int {
  if index + 1 < points.size { points[index + 1].angle } else { 360 }
}

pub fn Motion.of(take points: List<Point>) -> Motion? {
  if are_spaced(points) { Motion { points } } else { none }
}

pub fn Motion.next(self, index: Size) -> Size {
  claim if index < @points.size { result == (index + 1) % @points.size }

  if index + 1 < @points.size { index + 1 } else { 0 }
}

pub fn Motion.previous(self, index: Size) -> Size {
  claim if index < @points.size { result < @points.size and @next(result) == index }

  if index > 0 { index - 1 } else { @points.size - 1 }
}

// Where the stretch that starts at this point ends, which is 360° for the last.
pub fn Motion.end_angle(self, index: Size) -> Int { angle_after(@points, index) }

// Whether the stretch that starts at this point is a pause.
pub fn Motion.is_pause(self, index: Size) -> Bool {
  @points[index].height == @points[@next(index)].height
}

// The earliest and the latest angle that a point can move to. The first point stays at 0°.
pub fn Motion.leeway(self, index: Size) -> (Int, Int) {
  if index == 0 { return (0, 0) }
  (@points[index - 1].angle + least_gap, @end_angle(index) - least_gap)
}

// Moves a point as near to `angle` as its neighbors allow.
pub fn Motion.move(edit self, index: Size, angle: Int, height: Height) {
  claim @points.size == old @points.size and @points[index].height == height
  claim every i in 0..@points.size { i == index or @points[i] == (old @points)[i] }
  claim if angle == (old @points)[index].angle { @points[index].angle == angle }

  (earliest, latest) = @leeway(index)
  @points[index] = Point { angle: angle.clamp(earliest, latest), height }
}

// Returns the new point's index, or none if it would be too near another.
pub fn Motion.add(edit self, point: Point) -> Size? {
  claim if result is some(index) { @points[index] == point } else { identical(self, old self) }
  claim if result is some(index) { @points[..index] + @points[index + 1..] == old @points }

  before = @index_at(point.angle * steps_per_degree)
  if not @points[before].angle + least_gap <= point.angle <= @end_angle(before) - least_gap {
    return none
  }

  @points.insert(before + 1, point)
  before + 1
}

pub fn Motion.remove(edit self, index: Size) {
  require 0 < index < @points.size
  claim @points == (old @points)[..index] + (old @points)[index + 1..]

  _ = @points.remove(index)
}

// The points that are joined to this one by pauses, including itself and any across 0°.
pub fn Motion.level_with(self, index: Size) -> List<Size> {
  var first = index
  while @is_pause(@previous(first)) and @previous(first) != index { first = @previous(first) }

  var found: List<Size> = [first], last = first
  while @is_pause(last) and @next(last) != first {
    last = @next(last)
    found.push(last)
  }

  found
}

// Raises or lowers the whole of the pause that a point is in.
pub fn Motion.move_pause(edit self, index: Size, height: Height) {
  for member in @level_with(index) { @move(member, @points[member].angle, height) }
}

pub fn Motion.lowest(self) -> Height {
  claim every point in @points { result <= point.height }
  claim any point in @points { result == point.height }

  @points.map(point => point.height).min() else 0.0
}

pub fn Motion.highest(self) -> Height {
  claim every point in @points { result >= point.height }
  claim any point in @points { result == point.height }

  @points.map(point => point.height).max() else 0.0
}

pub fn Motion.travel(self) -> F64 { in_millimeters(@highest() - @lowest()) }

pub data Pause { from: Int, to: Int, height: Height }

// The level parts of the curve once it's delayed, from 0° up. Those that adjoin are given as one,
// and one that goes through 360° as two.
pub fn Motion.pauses(self, delay: Delay) -> List<Pause> {
  var pieces = List<Pause>()
  for index, point in @points {
    if not @is_pause(index) { continue }
    (from, to, height) = (point.angle + delay, @end_angle(index) + delay, point.height)
    if from < 360 { pieces.push(Pause { from, to: min(to, 360), height }) }
    if to > 360 {
      pieces.push(Pause { from: max(from - 360, 0), to: to - 360, height })
    }
  }

  var found = List<Pause>()
  for piece in pieces.sorted_by(piece => piece.from) {
    if found.last()?.to == piece.from {
      found[found.size - 1].to = piece.to
    } else {
      found.push(piece)
    }
  }

  found
}

pub fn in_millimeters(length: Millimeters) -> F64 { F64(length.units) / 10.0 }

pub fn nearest_height(millimeters: F64) -> Height {
  Millimeters.units((millimeters * 10.0).round().to_int_clamped(0, tallest.units))
}

pub fn nanometers(height: Height) -> Int { height.units * 100_000 }

pub fn Motion.start_step(self, index: Size) -> Int { @points[index].angle * steps_per_degree }

pub fn Motion.end_step(self, index: Size) -> Int {
  claim result == if index + 1 < @points.size { @start_step(index + 1) } else { steps_per_turn }

  @end_angle(index) * steps_per_degree
}

fn Motion.chord(self, index: Size) -> Chord {
  Chord {
    from: nanometers(@points[index].height),
    to: nanometers(@points[@next(index)].height),
    steps: @end_step(index) - @start_step(index),
  }
}

fn Motion.pose_in(self, index: Size, step: Int) -> Pose {
  stretch = Stretch(@chord(@previous(index)), @chord(index), @chord(@next(index)))
  stretch.pose(step - @start_step(index))
}

// The stretch that the crank is in as it moves on from `step`.
pub fn Motion.index_at(self, step: Int) -> Size {
  require 0 <= step < steps_per_turn
  claim result < @points.size and @start_step(result) <= step < @end_step(result)

  var index: Size = 0
  while @end_step(index) <= step { index += 1 }
  index
}

// The rod's pose as the crank leaves `step`.
pub fn Motion.leaving(self, step: Int) -> Pose {
  require 0 <= step < steps_per_turn
  claim never panics
  claim terminates

  @pose_in(@index_at(step), step)
}

// The rod's pose as the crank arrives at `step`. At a point, its acceleration can differ from the
// one that it leaves with.
pub fn Motion.arriving(self, step: Int) -> Pose {
  require 0 < step <= steps_per_turn
  claim never panics
  claim terminates

  @pose_in(@index_at(step - 1), step)
}

// The height in millimeters, at any step up to and including the end of the turn.
pub fn Motion.height_at(self, step: Int) -> F64 {
  F64(if step == steps_per_turn { @arriving(step).height } else { @leaving(step).height }) / 1e6
}

// The turn ends at exactly the height and the speed that it starts with.
pub proof fn closes(motion: Motion) {
  claim motion.arriving(steps_per_turn).height == motion.leaving(0).height
  claim motion.arriving(steps_per_turn).speed == motion.leaving(0).speed
}

// The rod's height and speed never jump on the way round, though its acceleration can at a point.
pub proof fn is_unbroken(motion: Motion, step: Int) {
  require 0 < step < steps_per_turn
  claim motion.arriving(step).height == motion.leaving(step).height
  claim motion.arriving(step).speed == motion.leaving(step).speed
}

// The curve goes through each point, stays between it and the next, and is dead level in a pause.
pub proof fn follows_its_points(motion: Motion, index: Size, step: Int) {
  require index < motion.points.size
  require motion.start_step(index) <= step < motion.end_step(index)

  spec from = nanometers(motion.points[index].height)
  spec to = nanometers(motion.points[motion.next(index)].height)
  spec pose = motion.leaving(step)
  claim if step == motion.start_step(index) { pose.height == from }
  claim min(from, to) <= pose.height <= max(from, to)
  claim if from == to { pose == Pose { height: from, speed: 0, acceleration: 0 } }
}

// The same is true of the side that the crank arrives from, up to and including the next point.
pub proof fn reaches_its_points(motion: Motion, index: Size, step: Int) {
  require index < motion.points.size
  require motion.start_step(index) < step <= motion.end_step(index)

  spec from = nanometers(motion.points[index].height)
  spec to = nanometers(motion.points[motion.next(index)].height)
  spec pose = motion.arriving(step)
  claim if step == motion.end_step(index) { pose.height == to }
  claim if from == to { pose == Pose { height: from, speed: 0, acceleration: 0 } }
}

// The curve never dips under its lowest point, or swings over its highest.
pub proof fn stays_in_range(motion: Motion, step: Int) {
  require 0 <= step < steps_per_turn
  claim nanometers(motion.lowest()) <= motion.leaving(step).height <= nanometers(motion.highest())
}

// The rod comes to rest at a lowest point.
pub proof fn rests_at_lowest(motion: Motion, index: Size) {
  require index < motion.points.size and motion.points[index].height == motion.lowest()

  spec pose = motion.leaving(motion.start_step(index))
  claim pose.height == nanometers(motion.lowest()) and pose.speed == 0

  follows_its_points(motion, index, motion.start_step(index))
}

// A pause includes both of its points, and one at 360° is the one at 0°.
pub proof fn rests_through_pause(motion: Motion, index: Size, step: Int) {
  require index < motion.points.size and motion.is_pause(index)
  require motion.start_step(index) <= step <= motion.end_step(index)

  spec pose = motion.leaving(step % steps_per_turn)
  claim pose.height == nanometers(motion.points[index].height) and pose.speed == 0

  if step < motion.end_step(index) {
    follows_its_points(motion, index, step)
  } else {
    reaches_its_points(motion, index, step)
    if step == steps_per_turn { closes(motion) } else { is_unbroken(motion, step) }
  }
}
