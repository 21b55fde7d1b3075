// Finds the vertices that are copies of one another. Exporters repeat a vertex for each face or
// texture that uses it, which would leave cracks in the surface.
import graph { UnionFind }
import ./geometry { V3 }

// In millimeters. A file's rounding can leave two copies 0.001 apart, and no pattern could show the
// gap. The rest is for our own rounding, which can make a gap of just that width look wider.
pub const max_crack = 0.001 + 1e-10

// An edge that only one face has. `from` is the corner at that place in the face's list.
pub data OpenEdge { face: Int, place: Int, from: Int, to: Int }

// For each vertex, the first copy of it. A copy of a copy is one too. Only a vertex on an open edge
// is moved to close a crack, so that fine detail elsewhere is kept.
pub fn weld(vertices: [V3], faces: [List<Int>]) -> List<Int> {
  exact = first_in_same_place(vertices)
  var copies = UnionFind(), seen = Map<[Int; 3], List<Int>>()
  ends = Set.of(open_edges(faces, exact).flat_map(edge => [exact[edge.from], exact[edge.to]]))
  for vertex in ends {
    at = vertices[vertex]
    for other in cells_around(at).flat_map(cell => copy (seen.get(cell) else [])) {
      if (vertices[other] - at).length() <= max_crack { _ = copies.union(other, vertex) }
    }

    seen.get_or_insert(cell_of(at), []).push(vertex)
  }

  firsts = copies.labels(vertices.size)
  exact.map(vertex => firsts[vertex])
}

fn first_in_same_place(vertices: [V3]) -> List<Int> {
  var first_at = Map<(u64, u64, u64), Int>(), firsts = List<Int>()
  for index, vertex in vertices {
    at = vertex + 0  // This turns -0 into 0.
    firsts.push(first_at.get_or_insert((at.x.bits(), at.y.bits(), at.z.bits()), index))
  }

  firsts
}

// `firsts` says which vertices are one. A face that's just a line doesn't count, since it's left
// out.
pub fn open_edges(faces: [List<Int>], firsts: [Int]) -> List<OpenEdge> {
  var sole_uses = Map<(Int, Int), OpenEdge?>()
  for face, corners in faces {
    if Set.of(corners.map(vertex => firsts[vertex])).size < 3 { continue }
    for place, from in corners {
      to = corners[(place + 1) % corners.size]
      ends = (min(firsts[from], firsts[to]), max(firsts[from], firsts[to]))
      if ends.0 == ends.1 { continue }
      sole_uses[ends] = if sole_uses.has(ends) { none } else { OpenEdge { face, place, from, to } }
    }
  }

  sole_uses.filter_map((_, edge) => edge)
}

// Space is divided into cubes, each as wide as a crack can be.
fn cell_of(at: V3) -> [Int; 3] { [step_of(at.x), step_of(at.y), step_of(at.z)] }

fn step_of(length: F64) -> Int {
  (length / max_crack).floor().to_int() else panic("a mesh's vertices are near the origin")
}

fn cells_around(at: V3) -> List<[Int; 3]> {
  [x, y, z] = cell_of(at)
  List.filled_by(27, i => [x + i % 3 - 1, y + i / 3 % 3 - 1, z + i / 9 - 1])
}
