// Reads the maker's marks: the seams that she wants, and the areas that must stay unbroken.
import ./course { Courses }
import ./cuts { Cuts }
import ./geometry { V3, distance_to_triangle }
import ./mesh { Mesh }
import ./model { BadInput, bad_line, name_in, parse_number, parse_position, words_of }

// In millimeters. A triangle that's at just an area's distance may be measured this much farther.
const rounding = 1e-9

// What a mark can refer to.
type Scene { surface: read Mesh, groups: read Map<Text, List<Int>>, scale: F64 }

// Positions and distances are in the model's own units, of `scale` millimeters each.
pub fn parse(text: Str, surface: Mesh, groups: Map<Text, List<Int>>, scale: F64 = 1) -> Cuts {
  scene = Scene { surface, groups, scale }
  var is_protected = List.filled(surface.triangle_count(), false)
  var seams = List<(Int, List<Int>)>()
  for index, line in text.lines() {
    words = words_of(line)
    match words {
      [] => {}
      ["seam", "around", ..] => seams.push((index + 1, scene.border(scene.area(line, 2))))
      ["seam", ..] => seams.push((index + 1, scene.line_through(words[1..])))
      ["protect", ..] => for triangle in scene.area(line, 1) { is_protected[triangle] = true }
      else => fail BadInput { message: "a mark begins with seam or protect" }
    } catch e {
      fail bad_line(index + 1, e.message)
    }
  }

  // The seams go in last, so that the order of the lines doesn't matter.
  var marked = Cuts(surface, is_protected)
  for (line_number, sides) in seams {
    inner = sides.filter(side => not surface.is_on_rim(side))
    if inner.is_empty() { fail bad_line(line_number, "this seam cuts nothing") }
    for side in inner {
      if not marked.mark(surface.edge(side)) {
        fail bad_line(line_number, "this seam crosses a protected area")
      }
    }
  }

  marked
}

// The triangles that `NAME`, `faces 3 7-9` or `within DISTANCE of POINT` describes, after the
// line's keywords.
fn Scene.area(self, line: Str, keywords: Size) -> Set<Int> {
  words = words_of(line)[keywords..]
  triangles = match words {
    ["within", distance, "of", point] => {
      radius = parse_number(distance) else fail BadInput { message: "{distance} isn't a distance" }
      center = @position(point)
      @triangles_where(triangle => {
        distance_to_triangle(center, @surface.corners(triangle)) <= radius * @scale + rounding
      })
    }
    ["faces", _, ..] => {
      ranges = words[1..].map(word => @face_range(word))
      @triangles_where(triangle => {
        ranges.any(((first, last)) => first <= @surface.faces[triangle] + 1 <= last)
      })
    }
    else => {
      // If no name in the model has a # in it, any # can begin a comment.
      may_have_hash = @groups.any((known, _) => known.contains("#"))
      name = if may_have_hash { name_in(line, keywords) } else { words.join(" ") }
      group = @groups.get(name)
        else fail BadInput { message: "the model has no object, group or material \"{name}\"" }
      faces = Set.of(group)
      @triangles_where(triangle => faces.has(@surface.faces[triangle]))
    }
  }

  if triangles.is_empty() { fail BadInput { message: "this area is empty" } }
  triangles
}

fn Scene.triangles_where(self, is_wanted: fn(Int) -> Bool) -> Set<Int> {
  Set.of(@surface.triangles().filter(is_wanted))
}

fn Scene.face_range(self, word: Str) -> (Int, Int) {
  (from, to) = word.cut('-')
  match (from.to_int(), (to else from).to_int()) {
    (some(first), some(last)) if 1 <= first <= last <= @surface.face_count => (first, last)
    else => fail BadInput { message: "there is no face {word}" }
  }
}

// The vertex that a number names, or the nearest one to a position.
fn Scene.vertex(self, word: Str) -> Int {
  if @numbered_vertex(word) is some(vertex) { return vertex }
  position = @position(word)
  @surface.starts.min_by(vertex => (@surface.vertices[vertex] - position).length())
    else panic("a mesh has a triangle")
}

// Where a vertex's number or a position such as 0,1.5,-2 is, in millimeters.
fn Scene.position(self, word: Str) -> V3 {
  if @numbered_vertex(word) is some(vertex) { return @surface.vertices[vertex] }
  position = parse_position(word.split(',').list())
    else fail BadInput { message: "{word} isn't one of the model's vertices, or a position x,y,z" }
  position * @scale
}

fn Scene.numbered_vertex(self, word: Str) -> Int? {
  number = try word.to_int()
  if 1 <= number <= @surface.welded.size { @surface.welded[number - 1] } else { none }
}

fn Scene.border(self, area: Set<Int>) -> List<Int> {
  var sides = List<Int>()
  for side, across in @surface.across {
    if area.has(side / 3) and across is some(other) and not area.has(other / 3) { sides.push(side) }
  }

  sides
}

fn Scene.line_through(self, points: [Str]) -> List<Int> {
  if points.size < 2 {
    fail BadInput { message: "a seam needs at least two points" }
  }

  courses = Courses(@surface)
  var sides = List<Int>()
  for i in 1..points.size {
    (from, to) = (@vertex(points[i - 1]), @vertex(points[i]))
    if from == to { continue }
    sides += courses.between(from, to)
      else fail BadInput { message: "no edges lead from {points[i - 1]} to {points[i]}" }
  }

  sides
}
