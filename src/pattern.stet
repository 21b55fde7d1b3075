// A finished pattern: the flat pieces, and the numbered edges that join them.
import ./cuts { Cuts, is_inside }
import ./mesh { Mesh }
import ./piece { Piece }
import ./plan { plan }
import ./seams { NumberedEdge, Place, each_number_is_on_two, numbered_edges }

pub type Pattern {
  pub readonly pieces: List<Piece>,  // The largest comes first.
  pub readonly homes: List<Place>,   // Where each of the mesh's triangles is.
  pub readonly edges: List<NumberedEdge>,
}
  claim each_number_is_on_two(@edges)
  claim each_triangle_is_in_one(@pieces, @homes)

// Each triangle is at its home, and is nowhere else.
spec fn each_triangle_is_in_one(pieces: [Piece], homes: [Place]) -> Bool {
  (every triangle, home in homes { triangle_at(pieces, home) == triangle })
    and every piece, made in pieces {
      every index, triangle in made.part.triangles { homes.get(triangle) == Place { piece, index } }
    }
}

fn triangle_at(pieces: [Piece], place: Place) -> Int? {
  (try pieces.get(place.piece)).part.triangles.get(place.index)
}

// `limit` is the share by which the material can stretch.
pub fn Pattern.new(surface: Mesh, marks: Cuts, limit: F64) -> Pattern {
  claim result.homes.size == surface.triangle_count()
  claim every made in result.pieces { obeys(made, surface, marks, limit) }

  var edges = copy marks
  pieces = plan(surface, edit edges, limit).sorted_by(made => -made.part.total_area())
  if not pieces.all(made => obeys(made, surface, marks, limit)) {
    panic("a piece ignores the marks")
  }

  homes = find_homes(pieces, surface.triangle_count()) else panic("a triangle was lost or repeated")
  Pattern { edges: numbered_edges(surface, pieces, homes), pieces, homes }
}

// Whether the piece was inspected for this material, has every marked seam on its outline, and has
// no outline inside a protected area.
fn obeys(made: Piece, surface: Mesh, marks: Cuts, limit: F64) -> Bool {
  for side, across in made.part.across {
    in_mesh = made.part.mesh_side(side)
    if across is none and is_inside(surface, marks.is_protected, in_mesh) { return false }
    if across is not none and marks.states[surface.edge(in_mesh)] is :marked { return false }
  }

  made.limit == limit
}

// Returns none unless each triangle is in exactly one piece.
fn find_homes(pieces: [Piece], triangle_count: Size) -> List<Place>? {
  claim if result is some(homes) {
    homes.size == triangle_count and each_triangle_is_in_one(pieces, homes)
  }

  var homes = List.filled(triangle_count, Place { piece: 0, index: 0 })
  for piece, made in pieces {
    for index, triangle in made.part.triangles { homes[triangle] = Place { piece, index } }
  }

  for triangle, home in homes {
    if triangle_at(pieces, home) != triangle { return none }
  }

  for piece, made in pieces {
    invariant every done in 0..piece {
      every index, triangle in pieces[done].part.triangles {
        homes.get(triangle) == Place { piece: done, index }
      }
    }

    for index, triangle in made.part.triangles {
      if homes.get(triangle) != (Place { piece, index }) { return none }
    }
  }

  homes
}

pub fn Pattern.is_ready(self) -> Bool { @pieces.all(made => made.is_ready()) }

// Pieces have letters, since seams have the numbers: A to Z, and then AA.
pub fn piece_name(piece: Int) -> Text {
  letter = Char(u8(Int('A') + piece % 26))
  if piece < 26 { "{letter}" } else { "{piece_name(piece / 26 - 1)}{letter}" }
}
