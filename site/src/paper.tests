import html
import ./cam { AxleDiameter, BaseRadius, Cam, Rig }
import ./design { Toy, example }
import ./helpers { one_cam, motion_of }
import ./page_helpers { points_in }
import ./polygon { Micrometers }
import ./template { offer }

fn disc(radius: BaseRadius) -> Template {
  :offered(template) = offer(Cam(motion_of([(0, 0.0)]), Rig {}, radius)) else panic("refused")
  template
}

test "a small cam is in the middle of one sheet" {
  expect blank_for(disc(20)).across == Span { start: -21, length: 42 }
  expect sheets_for(disc(20)).across == Span { start: -90, length: 180 }
  expect sheets_for(disc(20)).down == Span { start: -95, length: 190 }
}

test "a cam that's too wide for one sheet takes two, and the largest takes four" {
  expect sheets_for(disc(81)).across.length == 180
  expect (sheets_for(disc(82)).across.length, sheets_for(disc(82)).down.length) == (360, 190)
  expect (sheets_for(disc(150)).across.length, sheets_for(disc(150)).down.length) == (360, 380)
}

test "the file is measured in millimeters, and has the outline and the axle's hole" {
  design = one_cam(motion_of([(0, 0.0)]), Rig { axle: 7 }, 20)
  file = cutting_file(disc(20), design)
  expect file.contains(`width="58mm" height="58mm" viewBox="-29 -29 58 58"`)
  expect file.contains(`d="M 0.000,-20.000 -0.175,-19.999 `) and file.contains(`0.175,-19.999 Z"`)
  expect file.contains(`<circle stroke="red" r="3.5"/>`)
}

fn template_for(toy: Toy) -> Template {
  :offered(template) = offer(example(toy).cam(0)) else panic("refused")
  template
}

fn read_micrometers(text: Str) -> Int {
  if text.size < 5 or text[text.size - 4] != '.' { panic("that doesn't have three decimals") }
  text.replace(".", "").to_int() else panic("that isn't a number")
}

test "a length is written without losing a micrometer" (length: Micrometers) {
  expect read_micrometers(millimeters(length)) == length
}

test "the path is the very corners that were checked, in their order, and it's closed" {
  template = template_for(each(Toy.all))
  words = path_of(template).words().list()
  expect words.first() == "M" and words.last() == "Z"
  written = words[1..words.size - 1].map(word => {
    (x, y) = word.cut(',')
    Corner { x: read_micrometers(x), y: read_micrometers(y else "") }
  })

  expect written == template.corners
}

test "a lopsided cam's file is at true size, with 8 mm round the outline on each side" {
  // The lobe points left, so the outline reaches twice as far that way.
  lobe = motion_of([(0, 0.0), (90, 20.0), (180, 0.0)])
  :offered(template) = offer(Cam(lobe, Rig {}, 20)) else panic("refused")
  (xs, ys) = (template.corners.map(corner => corner.x), template.corners.map(corner => corner.y))
  expect (xs.min(), xs.max()) == (some(-40_000), some(20_000))
  expect (ys.min(), ys.max()) == (some(-21_021), some(21_021))
  file = cutting_file(template, one_cam(lobe, Rig {}, 20))
  expect file.contains(`width="78mm" height="60mm" viewBox="-49 -30 78 60"`)
  expect file.contains(`<path stroke="blue" d="M 0 -4 v -2.5"/>`)
}

// Each thing that a file draws, as its kind, its color and its path or radius.
fn shapes_in(file: Str) -> List<(Text, Text, Text)> {
  html.tokens(file).filter_map(token => {
    :start(tag) = token else return none
    if tag.name is "svg" | "desc" | "g" { return none }
    ("{tag.name}", "{tag.get("stroke") else ""}", "{tag.get("d") else tag.get("r") else ""}")
  })
}

test "only the outline and the hole are red, and all else that's drawn is blue" {
  template = template_for(:hammer)
  shapes = shapes_in(cutting_file(template, example(:hammer)))
  expect shapes[0] == ("path", "red", path_of(template)) and shapes[1] == ("circle", "red", "3")
  expect shapes.size == 4 and shapes[2..].all(((_, color, _)) => color == "blue")
}

test "round any axle, the arrow is on the wood, is clear of the 0° mark and points clockwise" {
  axle: AxleDiameter = each(3..13)
  rig = Rig { roller: 4, axle }
  design = one_cam(motion_of([(0, 0.0)]), rig, axle.ceil_div(2) + 4)
  :offered(template) = offer(design.cam(0)) else panic("refused")
  arrow = points_in(shapes_in(cutting_file(template, design))[3].2).map(((x, y)) => vec2(x, y))

  // The mark is above the hole, and y points down.
  hole = F64(axle) / 2.0
  expect arrow.all(point => hole + 1.0 < point.length() < hole + 3.0 and point.y >= 0.0)

  (shaft, head) = (arrow[..arrow.size - 3], arrow[arrow.size - 3..])
  for i in 1..shaft.size { expect is_short_clockwise_step(shaft[i - 1], shaft[i]) }
  expect shaft.last() == head[1]
  expect is_short_clockwise_step(head[0], head[1]) and is_short_clockwise_step(head[2], head[1])
  expect head[0].length() < head[1].length() < head[2].length()
}

fn is_short_clockwise_step(from: Vec2<F64>, to: Vec2<F64>) -> Bool {
  from.x * to.y > from.y * to.x and (to - from).length() < 2.0
}
