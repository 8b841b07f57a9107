import ./design { Toy, example }
import ./helpers { template_of }
import ./polygon { Micrometers }

fn read_micrometers(text: Str) -> Int {
  if text.size < 5 or text[text.size - 4] != '.' { panic("that doesn't have three decimals") }
  text.replace(".", "").to_int() else panic("that isn't a number")
}

test "a length is written without losing a micrometer" (length: Micrometers) {
  expect read_micrometers(millimeters(length)) == length
}

test "the path is the very corners that were checked, in their order, and it's closed" {
  template = template_of(example(each(Toy.all)).cam(0))
  words = path_of(template.corners).words().list()
  expect words.first() == "M" and words.last() == "Z"
  written = words[1..words.size - 1].map(word => {
    (x, y) = word.cut(',')
    Corner { x: read_micrometers(x), y: read_micrometers(y else "") }
  })

  expect written == template.corners
}
