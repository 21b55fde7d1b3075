// With its byte-order mark.
fn as_utf16(text: Str, is_big_endian: Bool) -> List<u8> {
  var bytes = List<u8>()
  for unit in "\u{feff}{text}".to_utf16() {
    if is_big_endian { bytes.put_be16(unit) } else { bytes.put_le16(unit) }
  }

  bytes
}

test "any text reads the same in UTF-16, in either order, as in UTF-8" (drawn: Text) {
  text = drawn + each("", "\r\nprotect лицо 🎭 # é\r\u{a0d}\n")
  expect decode(as_utf16(text, each(false, true))) == decode(text)
}

test "UTF-16 that stops in the middle of a character isn't taken for a shorter mark" {
  bytes = as_utf16("seam 2 45", each(false, true))
  expect decode(bytes[..bytes.size - 1]) == "seam 2 4\u{fffd}"
}
