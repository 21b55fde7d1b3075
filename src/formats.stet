// Tells the formats of a model apart by their contents.
import ./model { BadInput, Model, decode }
import ./obj
import ./stl

pub fn parse_model(bytes: [u8]) -> Model {
  if stl.is_binary(bytes) { return stl.parse_binary(bytes) }
  if bytes.has(0) {
    fail BadInput { message: "it isn't an OBJ file or a whole STL file" }
  }

  text = decode(bytes)
  is_stl = text.trim_start().first_bytes(5).lower_ascii() == "solid"
  if is_stl { stl.parse_text(text) } else { obj.parse(text) }
}
