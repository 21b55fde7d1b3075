// A model's faces, once their cracks and Ts are joined, and how each is divided into triangles.
import ./geometry { V3 }
import ./model { BadInput }
import ./tees { Face }
import ./triangulate { Slack, triangulate }

// A file's rounding changes a length by less than this share of it.
const play = 0.001

pub type Faces {
  vertices: [V3],
  joined: List<Face>,          // Their corners are welded vertices.
  at_vertex: List<List<Int>>,  // For each vertex, the faces that have it.
  firsts: List<Int>,           // For each face, the first one that has the same corners.
}

pub fn Faces.new(vertices: [V3], written: [List<Int>], welded: [Int]) -> Faces {
  joined = tees.list_corners(vertices, written, welded).map(face => weld_corners(face, welded))
  var at_vertex = List.filled(vertices.size, List<Int>())
  var first_with = Map<List<Int>, Int>(), firsts = List<Int>()
  for index, face in joined {
    for vertex in face.corners { at_vertex[vertex].push(index) }
    firsts.push(first_with.get_or_insert(face.corners.sorted(), index))
  }

  Faces { vertices, joined, at_vertex, firsts }
}

fn weld_corners(face: Face, welded: [Int]) -> Face {
  var corners = face.corners.map(vertex => welded[vertex])
  corners.dedup()
  if corners.first() == corners.last() { _ = corners.pop() }
  Face { corners, has_tee: face.has_tee }
}

// Whether a face is just a line or a point.
pub fn Faces.is_collapsed(self, index: Int) -> Bool { @joined[index].corners.size < 3 }

pub fn Faces.refuse_repeat(self, index: Int) {
  if @firsts[index] != index { fail repeated(index, @firsts[index]) }
}

pub fn repeated(face: Int, first: Int) -> BadInput {
  BadInput { message: "face {face + 1} repeats face {first + 1}" }
}

// If `is_steady`, the face gets the same triangles however the model is placed or wound.
pub fn Faces.divide(self, index: Int, is_steady: Bool) -> List<[Int; 3]> {
  face = @joined[index]
  triangulate(@vertices, face.corners, slack_for(face, is_steady), (a, b) => {
    @at_vertex[a].any(other => other != index and @at_vertex[b].has(other))
  }) else fail BadInput { message: "face {index + 1} has no area or crosses itself" }
}

// A corner at a T may be a little off its edge. And rounding can break a tie between two diagonals,
// or put three corners out of line, which mustn't change how a steady face is divided.
fn slack_for(face: Face, is_steady: Bool) -> Slack {
  Slack {
    distance: if face.has_tee { tees.wobble } else { 0 },
    fraction: if is_steady { play } else { 0 },
  }
}
