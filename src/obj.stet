// Reads Wavefront OBJ files: their vertices, faces and names. The rest doesn't affect the shape.
import ./model { Model, bad_line, name_in, parse_position, words_of }

pub fn parse(text: Str) -> Model {
  var shape = Model {}
  var names = Map<Text, List<Text>>()  // What the latest o, g and usemtl lines said.
  for index, line in text.lines() {
    words = words_of(line)
    keyword = words.first() else continue
    rest = words[1..]
    match keyword {
      "v" => {
        position = parse_position(rest.first_items(3))
          else fail bad_line(index + 1, "a vertex needs three numbers")
        shape.vertices.push(position)
      }
      "f" => {
        face = shape.faces.size
        shape.faces.push(parse_face(rest, shape.vertices.size, index + 1))
        for _, given in names {
          for name in given {
            edit group = shape.groups.get_or_insert(name, [])
            if group.last() != face { group.push(face) }
          }
        }
      }
      // The standard says that these are several names, but some programs mean one with spaces.
      "g" => names[keyword] = rest.map(name => "{name}") + [name_in(line, 1)]
      "o" | "usemtl" => names[keyword] = [name_in(line, 1)]
      else => {}
    }
  }

  shape
}

// A corner is written as 7, 7/2 or 7/2/5. A negative number counts back from the latest vertex.
fn parse_face(corners: [Str], vertex_count: Size, line_number: Int) -> List<Int> {
  if corners.size < 3 {
    fail bad_line(line_number, "a face needs at least three corners")
  }

  corners.map(corner => match corner.cut('/').0.to_int() {
    some(number) if 1 <= number <= vertex_count => number - 1
    some(number) if -vertex_count <= number <= -1 => vertex_count + number
    else => fail bad_line(line_number, "there is no vertex {corner}")
  })
}
