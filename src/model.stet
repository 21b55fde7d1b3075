// A shape as its file gives it, in the file's own units and order.
import ./geometry { V3 }

pub data Model {
  vertices: List<V3> = [],
  faces: List<List<Int>> = [],           // Each lists three or more positions in `vertices`.
  groups: Map<Text, List<Int>> = Map(),  // The faces of each object, group and material.
}

// Something in a file that its author has to mend.
pub data BadInput { message: Text }

pub fn bad_line(line_number: Int, message: Str) -> BadInput {
  BadInput { message: "line {line_number}: {message}" }
}

pub fn parse_number(word: Str) -> F64? {
  number = try word.to_float()
  if number.is_finite() { number } else { none }
}

pub fn parse_position(words: [Str]) -> V3? {
  [x, y, z] = words else return none
  V3 { x: try parse_number(x), y: try parse_number(y), z: try parse_number(z) }
}

// The words of a line, without a comment or the byte-order mark that some editors add.
pub fn words_of(line: Str) -> List<Str> {
  var words = line.trim_prefix("\u{feff}").words().list()
  if words.find_where(word => word.starts_with("#")) is some(comment) { words.truncate(comment) }
  words
}
