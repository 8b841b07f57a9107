import html
import sha256
import vectors { Vec2, vec2 }
import ./cam { AxleDiameter, Cam, Common }
import ./design { Plan, Toy, example }
import ./helpers {
  all_four, at_base, distance_to, file_for, motion_of, motion_through, one_cam, resting_height,
  several, template_of, usual_rig,
}
import ./motion { Delay, Height, Point }
import ./page_helpers { points_in }
import ./textbook { stations_of }

test "the file is measured in millimeters, and has the outline and the axle's hole" {
  design = one_cam(motion_of([(0, 0.0)]), usual_rig(axle: 7), 20)
  file = file_for(design)
  expect file.contains(`width="58mm" height="58mm" viewBox="-29 -29 58 58"`)
  expect file.contains(`d="M 0.000,-20.000 -0.175,-19.999 `) and file.contains(`0.175,-19.999 Z"`)
  expect file.contains(`<circle stroke="red" r="3.5"/>`)
}

test "a lopsided cam's file is at true size, with 8 mm round the outline on each side" {
  // The lobe points left, so the outline reaches twice as far that way.
  lobe = motion_of([(0, 0.0), (90, 20.0), (180, 0.0)])
  template = template_of(Cam(lobe, usual_rig(), 20))
  (xs, ys) = (template.corners.map(corner => corner.x), template.corners.map(corner => corner.y))
  expect (xs.min(), xs.max()) == (some(-40_000), some(20_000))
  expect (ys.min(), ys.max()) == (some(-21_021), some(21_021))
  file = file_for(one_cam(lobe, usual_rig(), 20))
  expect file.contains(`width="78mm" height="60mm" viewBox="-49 -30 78 60"`)
  expect file.contains(`<path stroke="blue" d="M 0 -4 v -2.5"/>`)
}

// Each thing that a file draws, as its kind, its color and its path or radius.
fn shapes_in(file: Str) -> List<(Text, Text, Text)> {
  html.tokens(file).filter_map(token => {
    :start(tag) = token else return none
    if tag.name is "svg" | "desc" | "g" { return none }
    ("{tag.name}", "{tag.get("stroke") else ""}", "{tag.get("d") else tag.get("r") else ""}")
  })
}

test "only the outline and the hole are red, and all else that's drawn is blue" {
  template = template_of(example(:hammer).cam(0))
  shapes = shapes_in(file_for(example(:hammer)))
  expect shapes[0] == ("path", "red", path_of(template.corners))
    and shapes[1] == ("circle", "red", "3")
  expect shapes.size == 4 and shapes[2..].all(((_, color, _)) => color == "blue")
}

test "round any axle, the arrow is on the wood, is clear of the 0° mark and points clockwise" {
  axle: AxleDiameter = each(3..13)
  rig = usual_rig(roller: 4, axle)
  design = one_cam(motion_of([(0, 0.0)]), rig, axle.ceil_div(2) + 4)
  arrow = points_in(shapes_in(file_for(design))[3].2).map(((x, y)) => vec2(x, y))

  // The mark is above the hole, and y points down.
  hole = F64(axle) / 2.0
  expect arrow.all(point => hole + 1.0 < point.length() < hole + 3.0 and point.y >= 0.0)

  (shaft, head) = (arrow[..arrow.size - 3], arrow[arrow.size - 3..])
  for i in 1..shaft.size { expect is_short_clockwise_step(shaft[i - 1], shaft[i]) }
  expect shaft.last() == head[1]
  expect is_short_clockwise_step(head[0], head[1]) and is_short_clockwise_step(head[2], head[1])
  expect head[0].length() < head[1].length() < head[2].length()
}

fn is_short_clockwise_step(from: Vec2<F64>, to: Vec2<F64>) -> Bool {
  from.x * to.y > from.y * to.x and (to - from).length() < 2.0
}

fn vectors_in(path: Str) -> List<Vec2<F64>> { points_in(path).map(((x, y)) => vec2(x, y)) }

// Each cam's outline in a file, from its own axle.
fn outlines_in(file: Str) -> List<List<Vec2<F64>>> {
  shapes_in(file)
    .filter(((kind, color, _)) => kind == "path" and color == "red")
    .map(((_, _, path)) => vectors_in(path))
}

fn numbers_in(file: Str, tag_name: Str, attribute: Str) -> List<List<F64>> {
  html.tokens(file).filter_map(token => {
    :start(tag) = token else return none
    if tag.name != tag_name { return none }
    words = (tag.get(attribute) else "").replace("translate(", "").replace(")", "")
    words.words().list().filter_map(word => word.to_float())
  })
}

test "each cam is drawn as it stands with the crank at 0°" {
  outlines = outlines_in(file_for(several([(:bird, 0), (:bird, 180)])))
  expect outlines.map(outline => resting_height(outline, 0.0, 6.0).to_fixed(2))
    == ["28.00", "37.81"]
}

test "with the marks in line, each cam in the file lifts its roller as the textbook says" (
  heights: [[Height; 3]; 2],
  delays: [Delay; 2],
) {
  cams = List.filled_by(2, i => {
    points = List.filled_by(3, j => Point { angle: j * (100 + 20 * i), height: heights[i][j] })
    Plan {
      toy: :bird,
      motion: motion_through(points),
      roller: 10 + i,
      base: 50 + i,
      delay: delays[i],
    }
  })

  for i, outline in outlines_in(file_for(Design { cams, common: Common {} })) {
    radius = F64(10 + i) / 2.0
    for station in stations_of(cams[i].motion.points, delays[i]) {
      if station.step % 7 != 0 { continue }
      center = resting_height(outline, F64(station.step) / 2.0, radius)
      expect center.is_near(F64(50 + i) + radius + station.lift, 0.01)
    }
  }
}

test "one file has every cam's outline and hole, in order, apart and inside its edges" {
  var design = all_four()
  design.cams[each(0..4)].base = each(40, 150)
  file = file_for(design)
  reds = shapes_in(file).filter(((_, color, _)) => color == "red")
  expect reds.size == 8 and reds.count(shape => shape == ("circle", "red", "3")) == 4
  [x, y, width, height] = numbers_in(file, "svg", "viewbox")[0] else panic("no view box")
  expect file.contains("width=\"{width}mm\" height=\"{height}mm\"")

  var right = x
  for i, outline in outlines_in(file) {
    expect outline[0].length().is_near(design.cam(i).contact(0).length(), 0.001)
    [place, down] = numbers_in(file, "g", "transform")[i] else panic("it has no place")
    expect down == 0.0
    expect outline.all(point => right + 5.0 <= place + point.x and y < point.y < y + height)
    right = outline.map(point => place + point.x).max() else panic("no outline")
  }

  expect right < x + width
}

// The points along a stroke, each no more than a tenth of a millimeter from the next.
fn traced(corners: [Vec2<F64>]) -> List<Vec2<F64>> {
  List.filled_by(corners.size - 1, i => i).flat_map(i => {
    List.filled_by(31, part => corners[i] + (corners[i + 1] - corners[i]) * (F64(part) / 30.0))
  })
}

test "round any axle, each number is on the wood, and clear of the hole, the mark and the arrow" {
  var design = several(List.filled(4, (Toy.bird, Delay(0))))
  design.common.axle = each(3..13)
  hole = F64(design.common.axle) / 2.0
  file = file_for(design)
  shapes = shapes_in(file)
  expect shapes.size == 20 and not file.contains("<text")
  numbers = shapes.chunks(5).map(group => group[4])
  expect Set.of(numbers).size == 4
  for (_, color, path) in numbers {
    expect color == "blue"

    // The mark is on the line x = 0, and both arrows are right of it or below the axle.
    for point in traced(vectors_in(path)) {
      expect hole + 0.5 < point.length() < hole + 3.8 and point.x < -1.0 and point.y < -1.0
    }
  }
}

// These are the digests of files that were written before there was a cut width.
test "with no cut width, the file is what it always was, character for character" {
  (design, digest) = each(
    (at_base(:bird, 18), "2222eff2ccf6b8d272e25e3129aa4542e1161e53988b93dbd3c7159d3135a29e"),
    (all_four(), "bbee2600e16dd96908b467558c9c8d86c4caec5d70646b1d6b3f24b800f901cc"),
  )
  expect codec.hex(sha256.sha256(file_for(design))) == digest
}

// `wanted` has each outline's least and greatest distance from its axle.
fn expect_reaches(file: Str, wanted: [(F64, F64)]) {
  outlines = outlines_in(file)
  expect outlines.size == wanted.size
  for i, (nearest, farthest) in wanted {
    reaches = outlines[i].map(point => point.length()).sorted()
    expect reaches[0].is_near(nearest, 0.002) and reaches[reaches.size - 1].is_near(farthest, 0.002)
  }
}

fn holes_in(file: Str) -> List<Text> {
  shapes_in(file).filter(shape => shape.0 == "circle").map(((_, color, r)) => "{color} {r}")
}

test "a laser's cut is allowed for outside the edge and inside the hole" {
  file = file_for(example(:bird), cut_width: 0.2)
  expect_reaches(file, [(22.1, 34.1)])
  expect holes_in(file) == ["red 2.9"]
  expect file.contains("The red lines allow for a cut 0.2 mm wide. Cut along their middle.</desc>")
  expect file.contains("Base radius 22 mm") and file.contains("Axle diameter 6 mm")

  // The pause runs from 220° to 360°, and the outline goes round counterclockwise from the top.
  pause =
    outlines_in(file)[0].filter(point => { -140.0 < (-point.x).atan2(-point.y).to_degrees() < 0.0 })

  expect pause.size > 270 and pause.all(point => point.length().is_near(22.1, 0.002))
}

test "a router's cut is measured square to the edge, even on the steep sides of the pecks" {
  file = file_for(example(:bird), cut_width: 3.0)
  expect_reaches(file, [(23.5, 35.5)])
  expect holes_in(file) == ["red 1.5"]
  printed = vectors_in(path_of(template_of(example(:bird).cam(0)).corners))
  expect outlines_in(file)[0].all(point => distance_to(printed, point).is_near(1.5, 0.002))
}

test "a hole that's no wider than the cut is blue at its true size, and is to be drilled" {
  (axle, width, hole) = each(
    (AxleDiameter(6), CutWidth(5.99), "red 0.005"),
    (AxleDiameter(6), CutWidth(6.0), "blue 3"),
    (AxleDiameter(7), CutWidth(10.0), "blue 3.5"),
    (AxleDiameter(8), CutWidth(6.0), "red 1"),
  )

  var design = several([(:bird, 0), (:bird, 90)])
  design.common.axle = axle
  file = file_for(design, cut_width: width)
  expect_reaches(file, List.filled(2, (22.0 + F64(width) / 2.0, 34.0 + F64(width) / 2.0)))
  expect holes_in(file) == [hole, hole]
  expect file.contains("Drill the {axle} mm hole by hand.") == hole.starts_with("blue")
}

test "one width serves every cam, and leaves its mark, its arrow and its number alone" {
  design = several([(:bird, 0), (:boat, 90)])
  file = file_for(design, cut_width: 0.15)
  expect_reaches(file, [(22.075, 34.075), (18.075, 34.075)])
  expect holes_in(file) == ["red 2.925", "red 2.925"]
  for width in [CutWidth(0.15), 10.0] {
    expect engraving_in(file_for(design, cut_width: width)) == engraving_in(file_for(design))
  }
}

fn engraving_in(file: Str) -> List<(Text, Text, Text)> {
  shapes_in(file).filter(((kind, color, _)) => kind == "path" and color == "blue")
}

test "a cam that would jam keeps its warning, whatever the cut" {
  file = file_for(at_base(:bird, 18), cut_width: 0.2)
  expect_reaches(file, [(18.1, 30.1)])
  expect file.contains("Warning: Would jam at 16°–32°, 78°–94°, 126°–142° and 188°–204°")
}

test "even the widest cut stays inside the file, and the red outlines stay apart" {
  var design = all_four()
  design.cams[each(0..4)].base = each(40, 150)
  file = file_for(design, cut_width: 10.0)
  [x, y, width, height] = numbers_in(file, "svg", "viewbox")[0] else panic("no view box")
  var right = x
  for i, outline in outlines_in(file) {
    place = numbers_in(file, "g", "transform")[i][0]
    expect outline.all(point => right + 5.0 < place + point.x)
    expect outline.all(point => y + 5.0 < point.y < y + height - 5.0)
    right = outline.map(point => place + point.x).max() else panic("no outline")
  }

  expect right + 5.0 < x + width
}

test "four cams' file has just these characters, for a laser and for a router" {
  (width, size, digest) = each(
    (CutWidth(0.2), `width="291mm" height="103mm"`, "8056acaf00385d7b"),
    (CutWidth(6.0), `width="315mm" height="109mm"`, "89238d100f96aedc"),
  )

  file = file_for(all_four(), cut_width: width)
  expect file.contains(size) and codec.hex(sha256.sha256(file)).starts_with(digest)
}
