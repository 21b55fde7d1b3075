import ./shapes { CornerCount }

// The vertices are 1 to 5 in the first row and 21 to 25 in the last. The faces are 1 to 16.
fn square() -> Mesh { Mesh(shapes.sheet(4), scale: 2) }

fn read(text: Str) -> Cuts {
  var groups = Map<Text, List<Int>>()
  groups["left eye"] = [5]
  parse(text, square(), groups, scale: 2)
}

// The vertices at the ends of each edge that the marks cut.
fn cut_by(text: Str) -> List<(Int, Int)> {
  (surface, marked) = (square(), read(text))
  List
    .filled_by(surface.starts.size, edge => edge)
    .filter(edge => marked.is_cut(edge))
    .map(edge => (surface.starts[edge] + 1, surface.end(edge) + 1))
    .map(((a, b)) => (min(a, b), max(a, b)))
    .sorted()
}

fn protected_by(text: Str) -> List<Int> {
  (surface, marked) = (square(), read(text))
  var faces = surface.triangles()
    .filter(triangle => marked.is_protected[triangle])
    .map(triangle => surface.faces[triangle] + 1)
  faces.dedup()
  faces
}

expect cut_by("# nothing\n\n") == []
expect cut_by("seam 3 13 15") == [(3, 8), (8, 13), (13, 14), (14, 15)]
expect cut_by("seam 21,-3,0 19,21,5") == [(3, 8), (8, 13)]
expect cut_by("seam around left eye\nprotect left eye") == [(7, 8), (7, 12), (8, 13), (12, 13)]
expect protected_by("protect left eye #1 of 2") == [6]
expect protected_by("protect faces 1 6-8\nprotect faces 16") == [1, 6, 7, 8, 16]
expect protected_by("protect within 9 of 13") == [6, 7, 10, 11]
expect protected_by("protect within 11 of 0,0,0") == [1, 2, 5]

test "an area has just the faces that it names, however many corners they have" (
  faces: List<(CornerCount, Bool)>,
) {
  // The last face is always in it, since an empty area is refused.
  all_faces = faces.map(((count, is_named)) => (Int(count), is_named)) + [(3, true)]
  surface = Mesh(shapes.coins(all_faces.map(face => face.0)))
  named = List.filled_by(all_faces.size, face => face).filter(face => all_faces[face].1)
  area = each("badge", "faces {named.map(face => "{face + 1}").join(" ")}")
  marked = parse("protect {area}", surface, Map.of_pairs([("badge", named)]))

  // A triangle's face is told by where it is.
  for triangle, is_protected in marked.is_protected {
    face = (surface.corners(triangle)[0].x / 30).round().to_int() else panic("it's in the row")
    expect is_protected == named.has(face)
  }
}

test "a mistyped name with a # in it isn't taken for a shorter one" {
  groups = Map<Text, List<Int>>.of_pairs([("Material", [0]), ("Material #25", [1])])
  expect parse("protect Material #52", square(), groups) fails BadInput {
    message: "line 1: the model has no object, group or material \"Material #52\"",
  }
}

test "a seam may name any copy of a vertex that the model repeats" {
  // Vertices 1 and 10 are repeated as 9 and 18, where the tube closes.
  tube = Mesh(shapes.tube(8, 1))
  expect parse("seam 9 18", tube, Map()).states == parse("seam 1 10", tube, Map()).states
}

test "a mistake in the marks is reported with its line" {
  (text, message) = each(
    ("seam 3 23\nprotect faces 6 7", "line 1: this seam crosses a protected area"),
    ("protect faces 6\nprotect faces 7\nseam 3 23", "line 3: this seam crosses a protected area"),
    ("seam 1 5", "line 1: this seam cuts nothing"),
    ("seam 7 7", "line 1: this seam cuts nothing"),
    ("seam 1", "line 1: a seam needs at least two points"),
    ("seam 1 26", "line 1: 26 isn't one of the model's vertices, or a position x,y,z"),
    ("protect faces 9-17", "line 1: there is no face 9-17"),
    ("protect nose", "line 1: the model has no object, group or material \"nose\""),
    ("protect within -1 of 3", "line 1: this area is empty"),
    ("\ncut 1 2", "line 2: a mark begins with seam or protect"),
  )
  expect read(text) fails BadInput { message }
}
