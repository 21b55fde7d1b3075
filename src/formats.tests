import random
import ./mesh { Mesh }

const as_obj = "v 0 0 0\nv 2 0 0\nv 0 1.5 -3\nf 1 2 3\n"
const as_text = """
  solid one
    facet normal 0 0 1
      outer loop
        vertex 0 0 0
        vertex 2 0 0
        vertex 0 1.5 -3e0
      endloop
    endfacet
  endsolid one
  """

fn as_binary() -> List<u8> {
  var bytes = "solid, or so it says".pad_end(80).into_bytes()
  bytes.put_le32(1)
  numbers: [F32; 12] = [0, 0, 1, 0, 0, 0, 2, 0, 0, 0, 1.5, -3]
  for number in numbers { bytes.put_le32(number.bits()) }
  bytes.put_le16(0)
  bytes
}

expect parse_model(as_text) == parse_model(as_obj)
expect parse_model(as_binary()) == parse_model(as_obj)
expect parse_model("\u{feff}{as_text}") == parse_model(as_obj)
expect parse_model(as_obj.replace("f 1 2", "f 1 2 \\\n")) == parse_model(as_obj)

test "a model reads the same, however its text is laid out" (seed: u64) {
  var rng = random.new(seed), text = each("", "\u{feff}")
  (plain, ending) = (each("g left eye\n{as_obj}", as_text), each("\n", "\r\n", "\r"))
  may_wrap = plain != as_text
  for line in plain.lines() {
    for i, word in line.words().list() {
      if i > 0 and may_wrap and rng.below(4) == 0 { text.add("\\{ending}") }
      text.add(word + [" ", "\t", "  "][rng.below(3)])
    }

    text.add(["", "# from C:\\models \\", ending][rng.below(3)] + ending)
  }

  expect parse_model(text) == parse_model(plain)
}

test "a text STL file reads the same in any mix of cases" (seed: u64) {
  var rng = random.new(seed)
  mixed = as_text.bytes.map(letter => if rng.below(2) == 0 { letter } else { letter.upper_ascii() })
  expect parse_model(mixed) == parse_model(as_text)
}

test "an STL file that was cut short is refused" {
  expect parse_model(as_binary()[..120]) fails BadInput {
    message: "it isn't an OBJ file or a whole STL file",
  }

  expect parse_model(as_text.trim_suffix("endsolid one")) fails BadInput {
    message: "it stops before its endsolid line",
  }
}

test "a damaged file is read or refused, without a panic" (position: u8, new_byte: u8?) {
  var bytes = each(concat([as_obj]), concat([as_text]), as_binary())
  index = Int(position) % bytes.size
  if new_byte is some(byte) { bytes[index] = byte } else { bytes.truncate(index) }
  _ = Mesh(parse_model(bytes)) catch BadInput(_) { return }
}
