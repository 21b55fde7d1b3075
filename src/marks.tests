import random
import ./geometry { v3 }
import ./pattern { Pattern }
import ./shapes { CornerCount, Kind, Material }

// The vertices are 1 to 5 in the first row and 21 to 25 in the last. The faces are 1 to 16.
fn square() -> Mesh { Mesh(shapes.sheet(4), scale: 2) }

fn read(text: Str) -> Cuts {
  var groups = Map<Text, List<Int>>()
  groups["left eye"] = [5]
  parse(text, square(), groups, scale: 2)
}

// The vertices at the ends of each edge that the marks cut.
fn cut_by(text: Str) -> List<(Int, Int)> {
  (surface, marked) = (square(), read(text))
  cuts.cut_edges(surface, marked)
    .map(edge => (surface.starts[edge] + 1, surface.end(edge) + 1))
    .map(((a, b)) => (min(a, b), max(a, b)))
    .sorted()
}

fn protected_by(text: Str) -> List<Int> {
  (surface, marked) = (square(), read(text))
  var faces = surface.triangles()
    .filter(triangle => marked.is_protected[triangle])
    .map(triangle => surface.faces[triangle] + 1)
  faces.dedup()
  faces
}

expect cut_by("# nothing\n\n") == []
expect cut_by("seam 3 13 15") == [(3, 8), (8, 13), (13, 14), (14, 15)]
expect cut_by("seam 21,-3,0 19,21,5") == [(3, 8), (8, 13)]
expect cut_by("seam around left eye\nprotect left eye") == [(7, 8), (7, 12), (8, 13), (12, 13)]
expect protected_by("protect left eye #1 of 2") == [6]
expect protected_by("protect faces 1 6-8\nprotect faces 16") == [1, 6, 7, 8, 16]
expect protected_by("protect within 9 of 13") == [6, 7, 10, 11]
expect protected_by("protect within 11 of 0,0,0") == [1, 2, 5]

test "an area has just the faces that it names, however many corners they have" (
  faces: List<(CornerCount, Bool)>,
) {
  // The last face is always in it, since an empty area is refused.
  all_faces = faces.map(((count, is_named)) => (Int(count), is_named)) + [(3, true)]
  surface = Mesh(shapes.coins(all_faces.map(face => face.0)))
  named = List.filled_by(all_faces.size, face => face).filter(face => all_faces[face].1)
  area = each("badge", "faces {named.map(face => "{face + 1}").join(" ")}")
  marked = parse("protect {area}", surface, Map.of_pairs([("badge", named)]))

  // A triangle's face is told by where it is.
  for triangle, is_protected in marked.is_protected {
    face = (surface.corners(triangle)[0].x / 30).round().to_int() else panic("it's in the row")
    expect is_protected == named.has(face)
  }
}

// A position near the surface, and usually far from any vertex.
fn spot_near(surface: Mesh, edit rng: random.Rng) -> V3 {
  [a, b, c] = surface.corners(rng.below(surface.triangle_count()))
  a.mix(b, rng.float()).mix(c, rng.float()) + v3(rng.float(), rng.float(), rng.float()) * 5
}

test "an area has just the triangles that reach within its distance of its spot" (
  kind: Kind,
  seed: u64,
) {
  var rng = random.new(seed)
  (scale, shape) = (each(1.0, 25.4), kind.model([]))
  (spot, radius) = (spot_near(Mesh(shape), edit rng), 9 + 30 * rng.float())
  (surface, area) = (Mesh(shape, scale), "within {radius} of {spot.x},{spot.y},{spot.z}")
  is_protected = parse("protect {area}", surface, Map(), scale).is_protected
  for triangle, is_in_area in is_protected {
    // The triangle is covered with points, and no part of it is farther than `step` from them all.
    [a, b, c] = surface.corners(triangle)
    step = ((b - a).length() + (c - a).length()) / scale / 20
    var nearest = F64.infinity()
    for i in 0..=20 {
      for j in 0..=20 - i {
        point = a + (b - a) * (F64(i) / 20) + (c - a) * (F64(j) / 20)
        nearest = min(nearest, (point / scale - spot).length())
      }
    }

    expect if is_in_area { nearest <= radius + step } else { nearest > radius }
  }

  if is_protected.all(is_in_area => is_in_area) { return }
  around = parse("seam around {area}", surface, Map(), scale)
  for side, across in surface.across {
    other = across else continue
    expect around.is_cut(surface.edge(side)) == (is_protected[side / 3] != is_protected[other / 3])
  }
}

test "no seam passes nearer to a protected spot than the distance that she gave" (
  kind: Kind,
  material: Material,
  seed: u64,
) {
  var rng = random.new(seed)
  surface = Mesh(kind.model([]))
  (spot, radius) = (spot_near(surface, edit rng), 9 + 30 * rng.float())
  drawn = List.filled_by(4, _ => {
    "seam {1 + rng.below(surface.welded.size)} {1 + rng.below(surface.welded.size)}\n"
  })

  protection = "protect within {radius} of {spot.x},{spot.y},{spot.z}\n"
  text = shapes.accepted_marks(surface, drawn, given: protection)
  whole = Pattern(surface, parse(text, surface, Map()), material.limit)
  for edge in whole.edges {
    part = whole.pieces[edge.bank.piece].part
    for side in edge.bank.sides {
      (from, to) = (part.points[part.starts[side]], part.points[part.end(side)])
      expect every i in 0..=50 { (from.mix(to, F64(i) / 50) - spot).length() > radius }
    }
  }
}

test "a triangle that's at just that distance is in the area, however the numbers round" (
  tenths: u8,
) {
  (scale, offset) = (each(1.0, 10.0, 25.4), Int(tenths) % 50)
  surface = Mesh(shapes.sheet(4), scale)
  (distance, x) = ("{offset / 10}.{offset % 10}", "1{offset / 10}.{offset % 10}")

  // The seam is on the line where x is 10.
  expect parse(
    "protect within {distance} of {x},13.7,0\nseam 2 22",
    surface,
    Map(),
    scale,
  ) fails BadInput { message: "line 2: this seam crosses a protected area" }
}

test "a mistyped name with a # in it isn't taken for a shorter one" {
  groups = Map<Text, List<Int>>.of_pairs([("Material", [0]), ("Material #25", [1])])
  expect parse("protect Material #52", square(), groups) fails BadInput {
    message: "line 1: the model has no object, group or material \"Material #52\"",
  }
}

test "a seam may name any copy of a vertex that the model repeats" {
  // Vertices 1 and 10 are repeated as 9 and 18, where the tube closes.
  tube = Mesh(shapes.tube(8, 1))
  expect parse("seam 9 18", tube, Map()).states == parse("seam 1 10", tube, Map()).states
}

test "a mistake in the marks is reported with its line" {
  (text, message) = each(
    ("seam 3 23\nprotect faces 6 7", "line 1: this seam crosses a protected area"),
    ("protect faces 6\nprotect faces 7\nseam 3 23", "line 3: this seam crosses a protected area"),
    ("seam 1 5", "line 1: this seam cuts nothing"),
    ("seam 7 7", "line 1: this seam cuts nothing"),
    ("seam 1", "line 1: a seam needs at least two points"),
    ("seam 1 26", "line 1: 26 isn't one of the model's vertices, or a position x,y,z"),
    ("protect faces 9-17", "line 1: there is no face 9-17"),
    ("protect nose", "line 1: the model has no object, group or material \"nose\""),
    ("protect within -1 of 3", "line 1: this area is empty"),
    ("seam around within 1 of 20,20,2", "line 1: this area is empty"),
    ("protect within 1 of 1e308,-1e308,0", "line 1: this area is empty"),
    ("protect within 1 of 26", "line 1: 26 isn't one of the model's vertices, or a position x,y,z"),
    ("\ncut 1 2", "line 2: a mark begins with seam or protect"),
  )
  expect read(text) fails BadInput { message }
}
