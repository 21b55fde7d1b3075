// A finished pattern: the flat pieces, and the numbered edges that join them.
import ./cuts { Cuts, is_inside }
import ./geometry { V3 }
import ./mesh { Mesh }
import ./piece { Piece, strain }
import ./plan { plan }
import ./seams {
  NumberedEdge, Place, each_number_is_on_two, numbered_edges, numbers_show_the_joins,
}

pub type Pattern {
  pub readonly pieces: List<Piece>,  // The largest comes first.
  pub readonly homes: List<Place>,   // Where each of the mesh's triangles is.
  pub readonly edges: List<NumberedEdge>,
  pub readonly is_protected: List<Bool>,  // For each of the mesh's triangles.
}
  claim each_number_is_on_two(@edges)
  claim each_triangle_is_in_one(@pieces, @homes)

// Each triangle is at its home, and is nowhere else.
spec fn each_triangle_is_in_one(pieces: [Piece], homes: [Place]) -> Bool {
  (every triangle, home in homes { triangle_at(pieces, home) == triangle })
    and every piece, made in pieces {
      every index, triangle in made.part.triangles { homes.get(triangle) == Place { piece, index } }
    }
}

fn triangle_at(pieces: [Piece], place: Place) -> Int? {
  (try pieces.get(place.piece)).part.triangles.get(place.index)
}

// `limit` is the share by which the material can stretch.
pub fn Pattern.new(surface: Mesh, marks: Cuts, limit: F64) -> Pattern {
  claim result.homes.size == surface.triangle_count(), result.is_protected == marks.is_protected
  claim numbers_show_the_joins(surface, result.pieces, result.edges)
  claim every made in result.pieces {
    is_part_of(made, surface) and obeys(made, surface, marks, limit)
  }

  // No triangle of a ready piece needs more of this material than it can give to take the model's
  // shape.
  claim every made in result.pieces {
    if made.is_ready() {
      every i, triangle in made.part.triangles {
        strain(surface.corners(triangle), made.flat[i]) <= limit
      }
    }
  }

  var edges = copy marks
  pieces = plan(surface, edit edges, limit).sorted_by(made => -made.part.total_area())
  if not pieces.all(made => is_part_of(made, surface)) { panic("a piece isn't the model's shape") }
  if not pieces.all(made => obeys(made, surface, marks, limit)) {
    panic("a piece ignores the marks")
  }

  homes = find_homes(pieces, surface.triangle_count()) else panic("a triangle was lost or repeated")
  numbered = numbered_edges(surface, pieces, homes)
  Pattern { pieces, homes, edges: numbered, is_protected: marks.is_protected }
}

// Whether the shape that the piece was inspected against is the model's, and each two triangles
// that it joins are neighbors there.
fn is_part_of(made: Piece, surface: Mesh) -> Bool {
  claim if result {
    every i, triangle in made.part.triangles {
      identical(made.part.corners(i, made.part.points), surface.corners(triangle))
    }
  }

  part = made.part
  for i, triangle in part.triangles {
    ([a, b, c], [p, q, r]) = (part.corners(i, part.points), surface.corners(triangle))
    if not (is_same(a, p) and is_same(b, q) and is_same(c, r)) { return false }
  }

  for side, across in part.across {
    other = across else continue
    if surface.across[part.mesh_side(side)] != part.mesh_side(other) { return false }
  }

  true
}

fn is_same(a: V3, b: V3) -> Bool {
  a.x.bits() == b.x.bits() and a.y.bits() == b.y.bits() and a.z.bits() == b.z.bits()
}

// Whether the piece was inspected for this material, has every marked seam on its outline, and has
// no outline inside a protected area.
fn obeys(made: Piece, surface: Mesh, marks: Cuts, limit: F64) -> Bool {
  // Protected neighbors stay joined, and neighbors across a marked seam don't.
  claim if result {
    every side, joined in made.part.across {
      own = made.part.mesh_side(side)
      if surface.across[own] is some(other) {
        if joined is none {
          marks.is_protected.get(own / 3) != true or marks.is_protected.get(other / 3) != true
        } else {
          marks.states[min(own, other)] is not :marked
        }
      }
    }
  }

  for side, across in made.part.across {
    in_mesh = made.part.mesh_side(side)
    if across is none and is_inside(surface, marks.is_protected, in_mesh) { return false }
    if across is not none and marks.states[surface.edge(in_mesh)] is :marked { return false }
  }

  made.limit == limit
}

// Returns none unless each triangle is in exactly one piece.
fn find_homes(pieces: [Piece], triangle_count: Size) -> List<Place>? {
  claim if result is some(homes) {
    homes.size == triangle_count and each_triangle_is_in_one(pieces, homes)
  }

  var homes = List.filled(triangle_count, Place { piece: 0, index: 0 })
  for piece, made in pieces {
    for index, triangle in made.part.triangles { homes[triangle] = Place { piece, index } }
  }

  for triangle, home in homes {
    if triangle_at(pieces, home) != triangle { return none }
  }

  for piece, made in pieces {
    invariant every done in 0..piece {
      every index, triangle in pieces[done].part.triangles {
        homes.get(triangle) == Place { piece: done, index }
      }
    }

    for index, triangle in made.part.triangles {
      if homes.get(triangle) != (Place { piece, index }) { return none }
    }
  }

  homes
}

pub fn Pattern.is_ready(self) -> Bool { @pieces.all(made => made.is_ready()) }

// Pieces have letters, since seams have the numbers: A to Z, and then AA.
pub fn piece_name(piece: Int) -> Text {
  letter = Char(u8(Int('A') + piece % 26))
  if piece < 26 { "{letter}" } else { "{piece_name(piece / 26 - 1)}{letter}" }
}
