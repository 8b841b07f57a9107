// Finds where a lobe is too thin to hold on, among the very corners that are printed.
import ./polygon { Corner }

const least_width_micrometers = 4_000
const least_way_nanometers = 20_000_000

// The indexes of the corners on either side of a thin place.
pub data Neck { earlier: Size, later: Size }

// Two corners are under 4 mm apart, though it's 20 mm or more between them either way round.
spec fn is_neck(corners: [Corner], earlier: Int, later: Int) -> Bool {
  between = way_to(corners, later) - way_to(corners, earlier)
  0 <= earlier < later < corners.size
    and squared_gap(corners[earlier], corners[later]) < 4_000 * 4_000
    and between >= 20_000_000
    and way_to(corners, corners.size) - between >= 20_000_000
}

pub spec fn has_no_neck(corners: [Corner]) -> Bool {
  every earlier in 0..corners.size {
    every later in 0..corners.size { not is_neck(corners, earlier, later) }
  }
}

// The length of the outline's first `count` edges.
spec fn way_to(corners: [Corner], count: Int) -> Int {
  if not 0 < count <= corners.size { return 0 }
  way_to(corners, count - 1) + edge_length(corners[count - 1], corners[count % corners.size])
}

pub fn narrowest_neck(corners: [Corner]) -> Neck? {
  claim (result is none) == has_no_neck(corners)
  claim if result is some(neck) {
    square = squared_gap(corners[neck.earlier], corners[neck.later])
    is_neck(corners, neck.earlier, neck.later)
      and (every from in 0..corners.size { none_narrower(corners, from, corners.size, square) })
  }

  (ways, stride) = (ways_to(corners), longest_stride(corners))
  var narrowest: Neck? = none, least = least_width_micrometers * least_width_micrometers
  for earlier, here in corners {
    var later = earlier + 1
    while later < corners.size {
      invariant is_record(corners, narrowest, least) and later > earlier
      invariant every done in 0..earlier { none_narrower(corners, done, corners.size, least) }

      // This runs at each move of a drag, so it skips the corners that can't have come near yet.
      spare = box_gap(here, corners[later]) - least_width_micrometers
      if spare >= 0 {
        proof stays_away(corners, stride, earlier, later, spare / stride)
        later += spare / stride + 1
        continue
      }

      (gap, between) = (squared_gap(here, corners[later]), ways[later] - ways[earlier])
      if gap < least and min(between, ways[corners.size] - between) >= least_way_nanometers {
        (narrowest, least) = (Neck { earlier, later }, gap)
      }

      later += 1
    }
  }

  narrowest
}

// `square` is the squared width to beat: that of the neck that's been found, or else of the limit.
spec fn is_record(corners: [Corner], found: Neck?, square: Int) -> Bool {
  Neck { earlier, later } = found else return square == 4_000 * 4_000
  is_neck(corners, earlier, later) and square == squared_gap(corners[earlier], corners[later])
}

// No neck from `earlier` to a corner before `end` has a squared width under `square`.
spec fn none_narrower(corners: [Corner], earlier: Int, end: Int, square: Int) -> Bool {
  every later in 0..end {
    if is_neck(corners, earlier, later) { squared_gap(corners[earlier], corners[later]) >= square }
  }
}

// The way along the outline to each corner, and last of all back to the first.
fn ways_to(corners: [Corner]) -> List<Int> {
  claim result.size == corners.size + 1
  claim every count in 0..=corners.size { result[count] == way_to(corners, count) }

  var ways: List<Int> = [0]
  for i, corner in corners {
    ways.push(ways[i] + edge_length(corner, corners[(i + 1) % corners.size]))
  }

  ways
}

// The furthest that any corner is from the one before it, along either axis.
fn longest_stride(corners: [Corner]) -> Int {
  claim is_stride(corners, result)

  var longest = 1
  for i in 1..corners.size { longest = max(longest, box_gap(corners[i - 1], corners[i])) }
  longest
}

spec fn is_stride(corners: [Corner], stride: Int) -> Bool {
  stride > 0 and (every i in 1..corners.size { box_gap(corners[i - 1], corners[i]) <= stride })
}

// If a corner has `count` strides to spare, neither it nor the next `count` can make a neck.
proof fn stays_away(corners: [Corner], stride: Int, earlier: Int, later: Int, count: Int) {
  require is_stride(corners, stride) and 0 <= earlier < later < corners.size and count >= 0
  require box_gap(corners[earlier], corners[later]) >= 4_000 + count * stride
  claim every other in later..=later + count { not is_neck(corners, earlier, other) }

  is_wide(corners[earlier].x - corners[later].x, corners[earlier].y - corners[later].y)
  if count > 0 and later + 1 < corners.size {
    stays_away(corners, stride, earlier, later + 1, count - 1)
  }
}

proof fn is_wide(across: Int, down: Int) {
  require max(across.abs(), down.abs()) >= 4_000
  claim across * across + down * down >= 4_000 * 4_000
}

fn box_gap(a: Corner, b: Corner) -> Int { max((a.x - b.x).abs(), (a.y - b.y).abs()) }

fn squared_gap(a: Corner, b: Corner) -> Int {
  (a.x - b.x) * (a.x - b.x) + (a.y - b.y) * (a.y - b.y)
}

// This is in nanometers, since hundreds of edges are added up. It's rounded up, so that rounding
// never lets a thin lobe through.
fn edge_length(a: Corner, b: Corner) -> Int {
  spec exact_square = squared_gap(a, b) * 1000 * 1000
  claim result >= 0 and result * result >= exact_square
  claim result == 0 or (result - 1) * (result - 1) < exact_square

  square = squared_gap(a, b) * 1_000_000
  if square == 0 { 0 } else { (square - 1).isqrt() + 1 }
}
