// Reads Wavefront OBJ files: their vertices, faces and names. The rest doesn't affect the shape.
import ./model { Model, bad_line, name_in, parse_position, words_of }

pub fn parse(text: Str) -> Model {
  var shape = Model {}
  var names = Map<Text, List<Text>>()  // What the latest o, g and usemtl lines said.
  for (line_number, line) in unwrap_lines(text) {
    words = words_of(line)
    keyword = words.first() else continue
    rest = words[1..]
    match keyword {
      "v" => {
        position = parse_position(rest.first_items(3))
          else fail bad_line(line_number, "a vertex needs three numbers")
        shape.vertices.push(position)
      }
      "f" => {
        face = shape.faces.size
        shape.faces.push(parse_face(rest, shape.vertices.size, line_number))
        for _, given in names {
          for name in given {
            edit group = shape.groups.get_or_insert(name, [])
            if group.last() != face { group.push(face) }
          }
        }
      }
      // The standard says that these are several names, but some programs mean one with spaces.
      "g" => names[keyword] = rest.map(name => "{name}") + [name_in(line, 1)]
      "o" | "usemtl" => names[keyword] = [name_in(line, 1)]
      else => {}
    }
  }

  shape
}

// A line whose last word is a backslash goes on in the next. Each has the number where it ends.
fn unwrap_lines(text: Str) -> List<(Int, Text)> {
  var whole = List<(Int, Text)>(), carried = ""
  lines = text.lines()
  for index, line in lines {
    words = words_of(line)
    if words.last() == "\\" and index + 1 < lines.size {
      carried.add("{words[..words.size - 1].join(" ")} ")
    } else {
      whole.push((index + 1, replace(edit carried, "") + line))
    }
  }

  whole
}

// A corner is written as 7, 7/2 or 7/2/5. A negative number counts back from the latest vertex.
fn parse_face(corners: [Str], vertex_count: Size, line_number: Int) -> List<Int> {
  if corners.size < 3 {
    fail bad_line(line_number, "a face needs at least three corners")
  }

  corners.map(corner => match corner.cut('/').0.to_int() {
    some(number) if 1 <= number <= vertex_count => number - 1
    some(number) if -vertex_count <= number <= -1 => vertex_count + number
    else => fail bad_line(line_number, "there is no vertex {corner}")
  })
}
