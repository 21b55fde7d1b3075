import random
import ./geometry { v3 }
import ./marks
import ./model { Model }
import ./shapes { Kind }
import ./obj

// The numbers of the vertices at the ends of each edge.
fn ends_of(surface: Mesh, edges: [Int]) -> List<(Int, Int)> {
  edges.map(edge => surface.ends(edge)).map(((a, b)) => (a + 1, b + 1)).sorted()
}

fn creases_of(shape: Model, degrees: F64, scale: F64 = 1) -> List<(Int, Int)> {
  (surface, edges) = find(shape, scale, degrees)
  ends_of(surface, edges)
}

// Two flat faces that meet between vertices 2 and 5. The second is raised by that many degrees. It
// tapers, so that its sides don't meet the first's even when it's folded flat.
fn hinge(degrees: F64) -> Model {
  angle = degrees.to_radians()
  ends = [v3(-60, 0, 0), v3(0, 0, 0), v3(angle.cos(), 0, angle.sin()) * 30]
  shapes.grid(2, 1, (x, y) => ends[x] + v3(0, F64(if x == 2 { 5 + 30 * y } else { 40 * y }), 0))
}

test "a ridge or a valley is a crease if it falls short by under 0.001 degrees" {
  (degrees, way) = (each(1.0, 37.5, 90.0, 135.0, 180.0), each(1.0, -1.0))
  expect creases_of(hinge(way * (degrees - each(0.0, 0.00099))), degrees) == [(2, 5)]
  expect creases_of(hinge(way * (degrees - each(0.001, 0.00101, 0.5))), degrees) == []
}

test "a sharper bend is a crease too, but the rim never is" {
  expect creases_of(hinge(each(2.0, 90.0, 180.0)), 1) == [(2, 5)]
}

test "a face that's wound the wrong way neither makes a crease nor hides one" {
  var shape = hinge(each(0.0, 30.0, 150.0))
  wanted = [1.0, 90.0].map(degrees => creases_of(shape, degrees))
  shape.faces[each(0, 1)].reverse()
  expect [1.0, 90.0].map(degrees => creases_of(shape, degrees)) == wanted
}

test "a crease that fades out is found as far as it's sharp enough" {
  // The ridge runs through vertices 2, 5, 8 and 11. Its edges bend by about 103, 90 and 53 degrees.
  heights = [50.0, 40, 20, 0]
  roof = shapes.grid(2, 3, (x, y) => {
    v3(F64(40 * x), F64(200 * y), if x == 1 { heights[y] } else { 0 })
  })

  expect creases_of(roof, 110) == []
  expect creases_of(roof, 95) == [(2, 5)]
  expect creases_of(roof, 60) == [(2, 5), (5, 8)]
}

test "creases join her seams, and stop at an area that she protected" {
  // The fold runs through vertices 2, 5, 8 and 11.
  ends = [v3(-10, 0, 0), v3(0, 0, 0), v3(0, 0, 10)]
  (surface, edges) = find(shapes.grid(2, 3, (x, y) => ends[x] + v3(0, F64(10 * y), 0)), 1, 45)
  (text, wanted) = each(
    ("", [(2, 5), (5, 8), (8, 11)][..]),
    ("seam 4 5 2", [(2, 5), (4, 5), (5, 8), (8, 11)][..]),
    ("protect faces 3 4", [(2, 5), (8, 11)][..]),
    ("protect faces 3", [(2, 5), (5, 8), (8, 11)][..]),
  )
  var marked = marks.parse(text, surface, Map())
  mark(edit marked, edges)
  expect ends_of(surface, cuts.cut_edges(surface, marked)) == wanted
}

test "the creases are those that a slow search of every two triangles finds" (
  kind: Kind,
  holes: List<u8>,
  seed: u64,
) {
  var rng = random.new(seed), wanted = List<(Int, Int)>()
  (shape, degrees) = (shapes.in_triangles(kind.model(holes)), 1 + 120 * rng.float())
  facings = shape.faces.map(face => {
    [a, b, c] = face.map(vertex => shape.vertices[vertex]) else panic("it's a triangle")
    (b - a).cross(c - a).normalize_or_zero()
  })

  for i, first in shape.faces {
    for j, second in shape.faces[..i] {
      [a, b] = first.filter(vertex => second.has(vertex)).sorted() else continue
      if facings[i].dot(facings[j]) < (degrees - 0.001).to_radians().cos() {
        wanted.push((a + 1, b + 1))
      }
    }
  }

  expect creases_of(shape, degrees) == wanted.sorted()
}

// Checks that the shape has just those creases, wherever it is and however its faces are wound.
fn expect_steady(shape: Model, degrees: F64, places: Int, seed: u64, wanted: [(Int, Int)]) {
  var rng = random.new(seed), rewound = copy shape
  for edit face in rewound.faces {
    if rng.below(3) == 0 { face.reverse() }
  }

  scale = each(1.0, 10.0, 25.4, 1000.0)
  expect creases_of(shapes.placed(rewound, seed, scale, places), degrees, scale) == wanted
}

test "the same edges are creases, however any shape is placed" (
  kind: Kind,
  holes: List<u8>,
  degrees: u8,
  seed: u64,
) {
  (shape, angle) = (kind.model(holes), F64(1 + degrees % 90))
  expect_steady(shape, angle, 13, seed, creases_of(shape, angle))
}

test "a bend of just the angle counts, and one just 0.001 short doesn't, however it's placed" (
  seed: u64,
) {
  expect_steady(hinge(90), 90, 13, seed, [(2, 5)])
  expect_steady(hinge(90), 90.001, 13, seed, [])
}

test "a twisted face with equal diagonals folds along the same one, however it's placed" (
  seed: u64,
) {
  twisted = shapes.grid(1, 1, (x, y) => v3(F64(40 * x), F64(40 * y), if x == y { 20.0 } else { 0 }))
  expect_steady(twisted, 45, each(6, 13), seed, [(2, 3)])
}

test "a flat face with corners in a line has no crease, however it's placed" (seed: u64) {
  // A flap hangs from the plate's first side, whose middle is vertex 2. Vertex 6 is a notch's tip,
  // on the line from 3 to 7.
  plate = obj.parse("""
    v 0 0 0\nv 10 0 0\nv 20 0 0\nv 20 45 0\nv 20 90 0\nv 10 45 0\nv 0 90 0\nv 0 45 0
    v 0 0 -30\nv 10 0 -30\nv 20 0 -30
    f 1 2 3 4 5 6 7 8\nf 2 1 9 10\nf 3 2 10 11
    """)
  expect_steady(plate, each(1.0, 89.0), each(6, 13), seed, [(1, 2), (2, 3)])
}

test "a face with no crease across it is divided as it is without the option" (seed: u64) {
  // Rounding picks these faces' diagonals, and only the saddle's faces aren't flat.
  (shape, degrees) = each((shapes.bucket(12), 20.0), (shapes.saddle(5), 90.0))
  turned = shapes.placed(shape, seed, 1, 13)
  expect find(turned, 1, degrees).0 == Mesh(turned)
}
