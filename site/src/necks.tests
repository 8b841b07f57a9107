import ./helpers { shape }
import ./textbook { thinnest_lobe }

// Only the corners half way along it can be 20 mm apart both ways. The ways round its ends are the
// width and twice `left`, and the width and twice `right`.
fn bar(width: Int, left: Int, right: Int) -> List<Corner> {
  shape([(-left, 0), (0, 0), (right, 0), (right, width), (0, width), (-left, width)])
}

test "a neck is under 4 mm across, to the micrometer" {
  expect narrowest_neck(bar(3_999, 9_000, 9_000)) == Neck { earlier: 1, later: 4 }
  expect narrowest_neck(bar(4_000, 9_000, 9_000)) is none
}

test "it's 20 mm or more round a neck, both ways" {
  expect narrowest_neck(bar(2_000, 9_000, 9_000)) == Neck { earlier: 1, later: 4 }
  expect narrowest_neck(bar(2_000, 8_999, 90_000)) is none
  expect narrowest_neck(bar(2_000, 90_000, 8_999)) is none
}

test "a neck is found whichever corner comes first" {
  (corners, first) = (bar(2_000, 9_000, 9_000), each(0..6))
  earlier = (7 - first) % 3
  expect narrowest_neck(corners[first..] + corners[..first]) == Neck { earlier, later: earlier + 3 }
}

test "on any walk, the search finds as narrow a neck as trying every pair does" (
  legs: List<(i8, i8, u8)>,
) {
  // Each leg is a run of short, equal steps, so that there are corners to skip.
  var corners: List<Corner> = [Corner { x: 0, y: 0 }]
  for (across, down, steps) in legs[..min(legs.size, 24)] {
    for _ in 0..steps % 32 {
      Corner { x, y } = corners[corners.size - 1]
      corners.push(Corner { x: x + Int(across) * 97 % 1000, y: y + Int(down) * 97 % 1000 })
    }
  }

  width = narrowest_neck(corners).map(neck => {
    F64(squared_gap(corners[neck.earlier], corners[neck.later])).sqrt() / 1000.0
  })

  expect width == thinnest_lobe(corners)
}
