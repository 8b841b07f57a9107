// An exact test of whether a closed outline crosses or touches itself. Corners are whole
// micrometers, just as they're written in a template, so no rounding comes after the test.

pub type Micrometers = Int where -1_000_000 <= it <= 1_000_000

pub data Corner { x: Micrometers, y: Micrometers }
data Edge { from: Corner, to: Corner }

// `x` and `y` are in micrometers.
pub fn nearest_corner(x: F64, y: F64) -> Corner { Corner { x: rounded(x), y: rounded(y) } }

fn rounded(micrometers: F64) -> Micrometers {
  micrometers.round().to_int(-1_000_000, 1_000_000) else panic("no cam is that large")
}

// No two edges have a point in common, apart from those that are next to each other.
pub spec fn never_meets_itself(corners: [Corner]) -> Bool {
  every later in 0..corners.size {
    every earlier in 0..later {
      are_neighbors(earlier, later, corners.size)
        or are_apart(edge(corners, earlier), edge(corners, later))
    }
  }
}

pub fn is_simple(corners: [Corner]) -> Bool {
  claim result == never_meets_itself(corners)

  first_meeting(corners) is none
}

// The indexes of two edges that have a point in common, though they aren't next to each other.
pub fn first_meeting(corners: [Corner]) -> (Size, Size)? {
  claim (result is none) == never_meets_itself(corners)

  // This runs at each move of a drag, and most pairs of edges are told apart by x alone.
  lefts = List.filled_by(corners.size, i => min(edge(corners, i).from.x, edge(corners, i).to.x))
  rights = List.filled_by(corners.size, i => max(edge(corners, i).from.x, edge(corners, i).to.x))
  for later in 0..corners.size {
    (last, left, right) = (edge(corners, later), lefts[later], rights[later])
    for earlier in 0..later {
      if rights[earlier] < left or right < lefts[earlier] { continue }
      if are_neighbors(earlier, later, corners.size) { continue }
      if not are_apart(edge(corners, earlier), last) { return (earlier, later) }
    }
  }

  none
}

fn edge(corners: [Corner], index: Size) -> Edge {
  Edge { from: corners[index], to: corners[if index + 1 < corners.size { index + 1 } else { 0 }] }
}

fn are_neighbors(earlier: Size, later: Size, count: Size) -> Bool {
  later == earlier + 1 or (earlier == 0 and later + 1 == count)
}

fn are_apart(a: Edge, b: Edge) -> Bool {
  are_boxes_apart(a, b) or is_to_one_side(a, b) or is_to_one_side(b, a)
}

fn are_boxes_apart(a: Edge, b: Edge) -> Bool {
  max(a.from.x, a.to.x) < min(b.from.x, b.to.x)
    or max(b.from.x, b.to.x) < min(a.from.x, a.to.x)
    or max(a.from.y, a.to.y) < min(b.from.y, b.to.y)
    or max(b.from.y, b.to.y) < min(a.from.y, a.to.y)
}

// Whether all of `other` is strictly to one side of the line through `line`.
fn is_to_one_side(line: Edge, other: Edge) -> Bool {
  (start, end) = (side(line, other.from), side(line, other.to))
  (start > 0 and end > 0) or (start < 0 and end < 0)
}

// This is positive to the left of the line, and negative to its right.
fn side(line: Edge, corner: Corner) -> Int {
  (line.to.x - line.from.x) * (corner.y - line.from.y)
    - (line.to.y - line.from.y) * (corner.x - line.from.x)
}

// The point `part`/`whole` of the way from one number to another, multiplied by `whole`.
spec fn along(from: Int, to: Int, part: Int, whole: Int) -> Int {
  from * (whole - part) + to * part
}

spec fn meet(a: Edge, b: Edge, along_a: Int, along_b: Int, whole: Int) -> Bool {
  along(a.from.x, a.to.x, along_a, whole) == along(b.from.x, b.to.x, along_b, whole)
    and along(a.from.y, a.to.y, along_a, whole) == along(b.from.y, b.to.y, along_b, whole)
}

// `are_apart` means what it says: no point along one edge is also a point along the other. Where
// edges with whole corners meet, they do so at some such fraction of each.
pub proof fn apart_edges_share_no_point(a: Edge, b: Edge, along_a: Int, along_b: Int, whole: Int) {
  require whole > 0 and 0 <= along_a <= whole and 0 <= along_b <= whole
  require meet(a, b, along_a, along_b, whole)
  claim not are_apart(a, b)

  lies_between(a.from.x, a.to.x, along_a, whole)
  lies_between(a.from.y, a.to.y, along_a, whole)
  lies_between(b.from.x, b.to.x, along_b, whole)
  lies_between(b.from.y, b.to.y, along_b, whole)

  // The point is in both boxes, as above, and each edge reaches the line through the other.
  straddles(a, b, along_a, along_b, whole)
  straddles(b, a, along_b, along_a, whole)
}

// The same for a whole outline. This picks out its edges without `edge` or `are_neighbors`, so a
// slip in one of those can't loosen the rule along with the code.
pub proof fn simple_outline_shares_no_point(
  corners: [Corner],
  earlier: Size,
  later: Size,
  along_earlier: Int,
  along_later: Int,
  whole: Int,
) {
  require never_meets_itself(corners)
  require later < corners.size and 2 <= later - earlier <= corners.size - 2
  require whole > 0 and 0 <= along_earlier <= whole and 0 <= along_later <= whole

  spec a = Edge { from: corners[earlier], to: corners[earlier + 1] }
  spec b = Edge { from: corners[later], to: corners[(later + 1) % corners.size] }
  claim not meet(a, b, along_earlier, along_later, whole)

  if meet(a, b, along_earlier, along_later, whole) {
    apart_edges_share_no_point(a, b, along_earlier, along_later, whole)
  }
}

proof fn lies_between(from: Int, to: Int, part: Int, whole: Int) {
  require 0 <= part <= whole
  claim min(from, to) * whole <= along(from, to, part, whole) <= max(from, to) * whole
}

// The shared point is on the line, and its side is a blend of the sides of the other edge's ends.
proof fn straddles(line: Edge, other: Edge, along_line: Int, along_other: Int, whole: Int) {
  require whole > 0 and 0 <= along_other <= whole
  require meet(line, other, along_line, along_other, whole)
  claim not is_to_one_side(line, other)

  prove along(side(line, other.from), side(line, other.to), along_other, whole) == 0
}
