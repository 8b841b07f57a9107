fn shape(pairs: [(Micrometers, Micrometers)]) -> List<Corner> {
  pairs.map(((x, y)) => Corner { x, y })
}

test "a square and a notched shape are simple" {
  expect is_simple(shape([(0, 0), (9, 0), (9, 9), (0, 9)]))
  expect is_simple(shape([(0, 0), (9, 0), (9, 9), (5, 1), (0, 9)]))
}

test "corners in a straight line don't count as touching" {
  expect is_simple(shape([(0, 0), (3, 3), (6, 6), (9, 9), (0, 9)]))
}

test "a bow tie crosses itself, whichever corner comes first" {
  tie = shape([(0, 0), (9, 0), (0, 9), (9, 9)])
  first = each(0..4)
  expect not is_simple(tie[first..] + tie[..first])
}

test "an outline may not touch itself, or double back" {
  expect not is_simple(shape([(0, 0), (9, 0), (9, 9), (5, 0), (0, 9)]))
  expect not is_simple(shape([(0, 0), (9, 0), (5, 0), (5, 9)]))
}
