import ./helpers { shape }

test "a square and a notched shape are simple" {
  expect is_simple(shape([(0, 0), (9, 0), (9, 9), (0, 9)]))
  expect is_simple(shape([(0, 0), (9, 0), (9, 9), (5, 1), (0, 9)]))
}

test "corners in a straight line don't count as touching" {
  expect is_simple(shape([(0, 0), (3, 3), (6, 6), (9, 9), (0, 9)]))
}

test "a bow tie crosses itself, whichever corner comes first" {
  tie = shape([(0, 0), (9, 0), (0, 9), (9, 9)])
  first = each(0..4)
  expect not is_simple(tie[first..] + tie[..first])
}

test "an outline may not touch itself, or double back" {
  expect not is_simple(shape([(0, 0), (9, 0), (9, 9), (5, 0), (0, 9)]))
  expect not is_simple(shape([(0, 0), (9, 0), (5, 0), (5, 9)]))
}

// On a grid this small, edges that meet do so at a fraction of each that's over 8 or less.
fn share_a_point(a: Edge, b: Edge) -> Bool {
  for whole in 1..=8 {
    for along_a in 0..=whole {
      for along_b in 0..=whole {
        if point_along(a, along_a, whole) == point_along(b, along_b, whole) { return true }
      }
    }
  }

  false
}

fn point_along(line: Edge, part: Int, whole: Int) -> (Int, Int) {
  Edge { from, to } = line
  (from.x * whole + (to.x - from.x) * part, from.y * whole + (to.y - from.y) * part)
}

// The proofs would allow a check that refused good outlines too, which would spoil the suggestion.
test "on a 3 by 3 grid, two edges are apart just when they share no point" {
  grid = List.filled_by(9, i => Corner { x: i % 3 - 1, y: i / 3 - 1 })
  edges = grid.flat_map(from => grid.map(to => Edge { from, to }))
  for a in edges {
    for b in edges { expect are_apart(a, b) != share_a_point(a, b) }
  }
}
