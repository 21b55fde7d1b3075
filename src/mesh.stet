// A surface of triangles that know their neighbors, in millimeters.
//
// Triangle t has the *sides* 3t, 3t + 1 and 3t + 2, which run counterclockwise. An *edge* is made
// of two sides that run opposite ways, or of one on the model's rim.
import ./faces { Faces, repeated }
import ./geometry { V3, area_vector }
import ./model { BadInput, Model }
import ./weld { weld }

// No costume is this large, and it keeps a flat piece within the range that's checked exactly.
const max_meters = 20.0

// Two areas that are equal may be measured to differ by this share.
const area_rounding = 1e-9

pub type Mesh {
  pub readonly vertices: List<V3>,

  // For each vertex, the first of its copies. A copy is in the same place or just across a crack,
  // and a copy of a copy is one too.
  pub readonly welded: List<Int>,

  pub readonly face_count: Size,
  pub readonly faces: List<Int> = [],     // For each triangle, the model's face that it came from.
  pub readonly starts: List<Int> = [],    // For each side, the vertex where it starts.
  pub readonly across: List<Int?> = [],   // For each side, the other side of its edge.
  pub readonly collapsed_faces: Int = 0,  // Faces that were just a line or a point.
}

pub fn next_side(side: Int) -> Int {
  if side % 3 == 2 { side - 2 } else { side + 1 }
}

pub fn sides_of(triangle: Int) -> [Int; 3] { [3 * triangle, 3 * triangle + 1, 3 * triangle + 2] }

// `scale` is the number of millimeters in one of the model's units. The faces in `steady` are
// divided into the same triangles however the model is placed.
pub fn Mesh.new(shape: Model, scale: F64 = 1, steady: Set<Int> = Set()) -> Mesh {
  vertices = shape.vertices.map(vertex => vertex * scale)
  if vertices.find_where(vertex => not (vertex.length() <= 1000 * max_meters)) is some(far) {
    fail BadInput {
      message: "vertex {far + 1} is more than {max_meters} m from the origin, so check the unit",
    }
  }

  var surface = Mesh { vertices, welded: weld(vertices, shape.faces), face_count: shape.faces.size }
  surface.add_faces(shape.faces, steady)
  if surface.faces.is_empty() { fail BadInput { message: "there are no triangles in it" } }

  surface.link_sides()
  surface.turn_stray_triangles()
  surface.link_sides()
  surface
}

pub fn Mesh.triangle_count(self) -> Size { @faces.size }

pub fn Mesh.triangles(self) -> List<Int> { List.filled_by(@faces.size, triangle => triangle) }

pub fn Mesh.sides(self) -> List<Int> { List.filled_by(@starts.size, side => side) }

// Each edge once, by the side that it's known by.
pub fn Mesh.edges(self) -> List<Int> { @sides().filter(side => @edge(side) == side) }

pub fn Mesh.is_on_rim(self, side: Int) -> Bool { @across[side] is none }

pub fn Mesh.rim(self) -> List<Int> { @sides().filter(side => @is_on_rim(side)) }

pub fn Mesh.end(self, side: Int) -> Int { @starts[next_side(side)] }

// An edge is known by the lower of its sides.
pub fn Mesh.edge(self, side: Int) -> Int { min(side, @across[side] else side) }

// The vertices at the ends of a side's edge, lower first.
pub fn Mesh.ends(self, side: Int) -> (Int, Int) {
  (min(@starts[side], @end(side)), max(@starts[side], @end(side)))
}

// For each vertex, the sides that start there.
pub fn Mesh.sides_leaving(self) -> List<List<Int>> {
  var leaving = List.filled(@vertices.size, List<Int>())
  for side, vertex in @starts { leaving[vertex].push(side) }
  leaving
}

pub fn Mesh.length(self, side: Int) -> F64 {
  (@vertices[@end(side)] - @vertices[@starts[side]]).length()
}

pub fn Mesh.corners(self, triangle: Int) -> [V3; 3] {
  [a, b, c] = sides_of(triangle)
  [@vertices[@starts[a]], @vertices[@starts[b]], @vertices[@starts[c]]]
}

pub fn Mesh.area_vector(self, triangle: Int) -> V3 {
  [a, b, c] = @corners(triangle)
  area_vector(a, b, c)
}

fn Mesh.total_area(self, triangles: [Int]) -> F64 {
  triangles.sum(triangle => @area_vector(triangle).length())
}

fn Mesh.add_faces(edit self, written: [List<Int>], steady: Set<Int>) {
  joined = Faces(@vertices, written, @welded)
  for face in 0..written.size {
    if joined.is_collapsed(face) {
      @collapsed_faces += 1
      continue
    }

    joined.refuse_repeat(face)
    for triangle in joined.divide(face, is_steady: steady.has(face)) {
      @faces.push(face)
      @starts.extend(triangle)
    }
  }
}

fn Mesh.link_sides(edit self) {
  var first_sides = Map<(Int, Int), Int>()
  @across = List.filled(@starts.size, none)
  for side in 0..@starts.size {
    (from, to) = (@starts[side], @end(side))
    first = first_sides.get_or_insert(@ends(side), side)
    if first == side { continue }
    if @across[first] is not none {
      fail BadInput { message: "more than two faces meet between vertices {from + 1} and {to + 1}" }
    }

    if @end(next_side(first)) == @end(next_side(side)) {
      fail repeated(@faces[side / 3], @faces[first / 3])
    }

    @across[first] = side
    @across[side] = first
  }
}

// Makes each connected surface face the way that most of its area does. In a tie its earliest face
// wins, which has the seed. It leaves `across` stale.
fn Mesh.turn_stray_triangles(edit self) {
  var is_opposed = List<Bool?>.filled(@faces.size, none)
  for seed in 0..@faces.size {
    if is_opposed[seed] is not none { continue }
    reached = @compare_facing(seed, edit is_opposed)
    opposed = reached.filter(triangle => is_opposed[triangle] == true)
    most_is_opposed = 2 * @total_area(opposed) > @total_area(reached) * (1 + area_rounding)
    for triangle in reached {
      if is_opposed[triangle] != most_is_opposed { @starts.swap(3 * triangle, 3 * triangle + 1) }
    }
  }
}

// Returns the triangles that are connected to `seed`, and notes which of them face the other way.
fn Mesh.compare_facing(self, seed: Int, edit is_opposed: [Bool?]) -> List<Int> {
  var reached: List<Int> = [seed], done = 0
  is_opposed[seed] = false
  while done < reached.size {
    triangle = reached[done]
    done += 1
    for side in sides_of(triangle) {
      other = @across[side] else continue
      opposed = (is_opposed[triangle] == true) != (@starts[side] == @starts[other])
      if is_opposed[other / 3] is none {
        is_opposed[other / 3] = opposed
        reached.push(other / 3)
      } else if is_opposed[other / 3] != opposed {
        fail BadInput {
          message: "the surface at face {@faces[triangle] + 1} twists, so that it has no outside",
        }
      }
    }
  }

  reached
}
