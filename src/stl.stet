// Reads STL files, both binary and text. Each triangle brings three vertices of its own.
import ./geometry { v3 }
import ./model { BadInput, Model, bad_line, parse_position, words_of }

const header_bytes = 84
const triangle_bytes = 50

// A binary file may begin with "solid" as a text one does, so only its size tells them apart.
pub fn is_binary(bytes: [u8]) -> Bool {
  count = bytes.le32(header_bytes - 4) else return false
  bytes.size == header_bytes + triangle_bytes * Int(count)
}

pub fn parse_binary(bytes: [u8]) -> Model {
  require is_binary(bytes)

  var shape = Model {}
  for record in bytes[header_bytes..].chunks(triangle_bytes) {
    // The first 12 bytes are a normal, which the order of the corners implies.
    for at in [12, 24, 36] {
      vertex = v3(float_at(record, at), float_at(record, at + 4), float_at(record, at + 8))
      if not vertex.is_finite() {
        fail BadInput { message: "face {shape.faces.size + 1} has a corner that isn't a number" }
      }

      shape.vertices.push(vertex)
    }

    end_triangle(edit shape)
  }

  shape
}

pub fn parse_text(text: Str) -> Model {
  var shape = Model {}, has_ended = false
  for index, line in text.lines() {
    words = words_of(line)
    keyword = words.first()?.lower_ascii() else continue
    has_ended = keyword == "endsolid"
    if keyword == "vertex" {
      vertex =
        parse_position(words[1..]) else fail bad_line(index + 1, "a vertex needs three numbers")
      shape.vertices.push(vertex)
    } else if keyword == "endfacet" or (has_ended and loose_corners(shape) > 0) {
      if loose_corners(shape) != 3 { fail bad_line(index + 1, "a facet needs three corners") }
      end_triangle(edit shape)
    }
  }

  if not has_ended {
    fail BadInput { message: "it stops before its endsolid line" }
  }

  shape
}

fn loose_corners(shape: Model) -> Int { shape.vertices.size - 3 * shape.faces.size }

fn end_triangle(edit shape: Model) {
  first = 3 * shape.faces.size
  shape.faces.push([first, first + 1, first + 2])
}

fn float_at(record: [u8], at: Int) -> F64 {
  F64(F32.from_bits(record.le32(at) else panic("the file's size was checked")))
}
