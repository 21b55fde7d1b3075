// A shape as its file gives it, in the file's own units and order.
import ./geometry { V3 }

pub data Model {
  vertices: List<V3> = [],
  faces: List<List<Int>> = [],           // Each lists three or more positions in `vertices`.
  groups: Map<Text, List<Int>> = Map(),  // The faces of each object, group and material.
}

// Something in a file that its author has to mend.
pub data BadInput { message: Text }

pub fn bad_line(line_number: Int, message: Str) -> BadInput {
  BadInput { message: "line {line_number}: {message}" }
}

pub fn parse_number(word: Str) -> F64? {
  number = try word.to_float()
  if number.is_finite() { number } else { none }
}

pub fn parse_position(words: [Str]) -> V3? {
  [x, y, z] = words else return none
  V3 { x: try parse_number(x), y: try parse_number(y), z: try parse_number(z) }
}

// A file's text, with LF after each line, and without the byte-order mark that some editors add.
pub fn decode(bytes: [u8]) -> Text {
  text = match bytes {
    [0xff, 0xfe, ..] => from_utf16(bytes[2..], pair => pair.le16(0))
    [0xfe, 0xff, ..] => from_utf16(bytes[2..], pair => pair.be16(0))
    else => from_utf8(bytes)
  }

  text.trim_prefix("\u{feff}").replace("\r\n", "\n").replace("\r", "\n")
}

// Half a unit at the end becomes the replacement character, so that a word that was cut short isn't
// taken for another.
fn from_utf16(bytes: [u8], unit_of: fn([u8]) -> u16?) -> Text {
  Text.from_utf16(bytes.chunks(2).map(pair => unit_of(pair) else 0xfffd))
}

// Older programs don't write UTF-8. A byte that isn't is read as Latin-1, so that two names that
// differ in the file still differ.
fn from_utf8(bytes: [u8]) -> Text {
  var text = "", at = 0
  while at < bytes.size {
    (letter, size) = bytes.decode_char(at) else (Char(bytes[at]), 1)
    text.push_char(letter)
    at += size
  }

  text
}

// The words of a line, without a comment.
pub fn words_of(line: Str) -> List<Str> { words_before(line, word => word.starts_with("#")) }

// The name that a line ends with, after its keywords. Names such as "Material #25" are common, so
// here only a # that stands alone begins a comment.
pub fn name_in(line: Str, keywords: Size) -> Text {
  words_before(line, word => word == "#")[keywords..].join(" ")
}

// Files that were joined into one may have a byte-order mark on any line.
fn words_before(line: Str, is_comment: fn(Str) -> Bool) -> List<Str> {
  var words = line.trim_prefix("\u{feff}").words().list()
  if words.find_where(is_comment) is some(comment) { words.truncate(comment) }
  words
}
