// Finds where a lobe is too thin to hold on, among the very corners that are printed.
import ./polygon { Corner }

// Two corners are under 4 mm apart, though it's 20 mm or more between them either way round.
spec fn is_neck(corners: [Corner], earlier: Int, later: Int) -> Bool {
  between = way_to(corners, later) - way_to(corners, earlier)
  0 <= earlier < later < corners.size
    and squared_gap(corners[earlier], corners[later]) < 4_000 * 4_000
    and between >= 20_000_000
    and way_to(corners, corners.size) - between >= 20_000_000
}

pub spec fn has_no_neck(corners: [Corner]) -> Bool {
  every earlier in 0..corners.size {
    every later in 0..corners.size { not is_neck(corners, earlier, later) }
  }
}

// The length of the outline's first `count` edges.
spec fn way_to(corners: [Corner], count: Int) -> Int {
  if not 0 < count <= corners.size { return 0 }
  way_to(corners, count - 1) + edge_length(corners[count - 1], corners[count % corners.size])
}

fn squared_gap(a: Corner, b: Corner) -> Int {
  (a.x - b.x) * (a.x - b.x) + (a.y - b.y) * (a.y - b.y)
}

// This is in nanometers, since hundreds of edges are added up. It's rounded up, so that rounding
// never lets a thin lobe through.
fn edge_length(a: Corner, b: Corner) -> Int {
  spec exact_square = squared_gap(a, b) * 1000 * 1000
  claim result >= 0 and result * result >= exact_square
  claim result == 0 or (result - 1) * (result - 1) < exact_square

  square = squared_gap(a, b) * 1_000_000
  if square == 0 { 0 } else { (square - 1).isqrt() + 1 }
}
