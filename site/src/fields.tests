import ./cam { Delay }
import ./design { example }
import ./helpers { motion_through }
import ./motion { Point }

fn degrees_apart(a: Int, b: Int) -> Int { min((a - b).floor_mod(360), (b - a).floor_mod(360)) }

test "a typed angle puts a dot as near to it as its neighbors allow" (
  points: List<Point>,
  which: u8,
  delay: Delay,
  typed: i16,
) {
  before = motion_through(points + [Point { angle: 180, height: 1.0 }])
  var design = example(:bird)
  (design.cams[0].motion, design.cams[0].delay) = (before, delay)
  index = 1 + Int(which) % (before.points.size - 1)
  Field.angle(index).set_in(edit design, 0, F64(typed))

  after = design.cams[0].motion.points[index].angle
  first = before.points[index - 1].angle + 5
  last = (before.points.get(index + 1).map(next => Int(next.angle)) else 360) - 5
  expect first <= after <= last
  for other in first..=last {
    if delay == 0 {
      expect (after - typed).abs() <= (other - typed).abs()
    } else {
      expect degrees_apart(after + delay, typed) <= degrees_apart(other + delay, typed)
    }
  }
}
