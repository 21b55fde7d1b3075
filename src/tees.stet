// Finds where faces meet at a T, with one's corner partway along another's edge. They don't share
// both ends of an edge there, so they'd come apart.
import ./geometry { V3, distance_to_segment, face_area_vector }
import ./weld { OpenEdge, max_crack, open_edges }

// How far out of line the corners along one edge can be. Two may be a crack's width off it, on
// opposite sides, and each may then be moved as far again to close a crack.
pub const wobble = 4 * max_crack

// The sine of about 3 degrees. Two edges that are farther out of line only touch at a point, though
// each may end on the other.
const max_slant = 0.05

// `has_tee` says whether any of its corners was added, partway along one of its edges.
pub data Face { corners: List<Int>, has_tee: Bool }

// Distances are measured as the model writes its vertices, and `welded` says which of them are one.
type Layout { vertices: [V3], faces: [List<Int>], welded: [Int] }

// The faces, each with the corners that lie along its edges.
pub fn list_corners(vertices: [V3], faces: [List<Int>], welded: [Int]) -> List<Face> {
  var tees = Layout { vertices, faces, welded }.tees(), listed = List<Face>()
  for index, face in faces {
    var corners = List<Int>(), has_tee = false
    for i, vertex in face {
      (from, to) = (vertices[vertex], vertices[face[(i + 1) % face.size]])
      along = tees.swap_remove((index, i)) else []
      if not along.is_empty() { has_tee = true }
      corners.push(vertex)
      corners += along.sorted_by(corner => (vertices[corner] - from).dot(to - from))
    }

    listed.push(Face { corners, has_tee })
  }

  listed
}

// The corners that each edge lacks, by its face and its place there.
fn Layout.tees(self) -> Map<(Int, Int), List<Int>> {
  edges = open_edges(@faces, @welded)
  var leaving = Map<Int, List<OpenEdge>>(), moved = 0.0
  for edge in edges {
    for way in [edge, OpenEdge { ..edge, from: edge.to, to: edge.from }] {
      leaving.get_or_insert(@welded[way.from], []).push(way)
      moved = max(moved, (@vertices[way.from] - @vertices[@welded[way.from]]).length())
    }
  }

  var tees = Map<(Int, Int), List<Int>>()
  for (corner, edge) in @pairs_within(2 * max_crack + moved, leaving.keys(), edges) {
    if @faces[edge.face].any(vertex => @welded[vertex] == corner) { continue }
    others = leaving.get(corner) else panic("it's one of the keys")
    if others.any(other => @runs_along(other, edge)) {
      tees.get_or_insert((edge.face, edge.place), []).push(corner)
    }
  }

  tees
}

// Whether one edge starts on another, and stays with it until either of them ends. The two sides of
// a spike do that too, so two slivers don't count.
fn Layout.runs_along(self, one: OpenEdge, other: OpenEdge) -> Bool {
  is_in_line = @heading(one).cross(@heading(other)).length() <= max_slant
  outlasts = is_in_line and (@is_on(other.from, one) or @is_on(other.to, one))
  @is_on(one.from, other)
    and (@is_on(one.to, other) or outlasts)
    and not (@is_sliver(one.face) and @is_sliver(other.face))
}

fn Layout.heading(self, edge: OpenEdge) -> V3 {
  (@vertices[edge.to] - @vertices[edge.from]).normalize_or_zero()
}

fn Layout.is_on(self, vertex: Int, edge: OpenEdge) -> Bool {
  [@welded[edge.from], @welded[edge.to]].has(@welded[vertex])
    or @distance(@vertices[vertex], edge) <= max_crack
}

fn Layout.distance(self, point: V3, edge: OpenEdge) -> F64 {
  distance_to_segment(point, @vertices[edge.from], @vertices[edge.to])
}

// Whether a face is no wider than a crack, on average.
fn Layout.is_sliver(self, index: Int) -> Bool {
  face = @faces[index]
  lengths = List.filled_by(face.size, i => {
    (@vertices[face[(i + 1) % face.size]] - @vertices[face[i]]).length()
  })

  face_area_vector(@vertices, face).length() <= max_crack * lengths.sum() / 2
}

// Each corner with each edge that's within reach of it. It halves the corners again and again, and
// keeps just the edges that come near each half.
fn Layout.pairs_within(
  self,
  reach: F64,
  corners: [Int],
  edges: [OpenEdge],
) -> List<(Int, OpenEdge)> {
  first = corners.first() else return []
  var low = @vertices[first], high = low
  for corner in corners {
    low = low.min(@vertices[corner])
    high = high.max(@vertices[corner])
  }

  (center, radius) = (low.mix(high, 0.5), (high - low).length() / 2)
  near = edges.filter(edge => @distance(center, edge) <= radius + reach)
  if corners.size == 1 { return near.map(edge => (first, edge)) }

  axis = (high - low).dominant_axis()
  (sorted, half) =
    (corners.sorted_by(corner => @vertices[corner].component(axis)), corners.size / 2)
  @pairs_within(reach, sorted[..half], near) + @pairs_within(reach, sorted[half..], near)
}
