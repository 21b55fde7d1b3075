// Tries out cuts: lays flat the patches that they leave, and has them inspected.
import ./energy { Membrane }
import ./flatten { flatten }
import ./geometry { V2 }
import ./mesh { Mesh, sides_of }
import ./patch { Patch, divide }
import ./piece { Piece }

// `limit` is the share by which the material can stretch.
pub data Job { surface: read Mesh, limit: F64 }

// A flattened patch that hasn't been inspected.
pub data Draft { part: Patch, positions: List<V2>, excess: F64 }

pub fn Job.lay_flat(self, triangles: [Int], is_cut: fn(Int) -> Bool) -> List<Draft> {
  divide(@surface, triangles, is_cut).map(part => {
    membrane = Membrane(part, @limit)
    positions = flatten(part, membrane)
    Draft { part, positions, excess: membrane.excess(positions) }
  })
}

pub fn Job.inspect(self, draft: Draft) -> Piece {
  Piece(draft.part, with_lips_parted(draft, @limit), @limit)
}

// The banks of a cut through a flat place land on each other, and rounding would make them overlap.
// This draws them back by a hair, for about a hundredth of the strain that's allowed.
fn with_lips_parted(draft: Draft, limit: F64) -> List<V2> {
  part = draft.part
  var room = List.filled(part.points.size, F64.infinity())
  for side in 0..part.starts.size {
    height = 2 * part.area(side / 3) / part.length(side)
    for corner in sides_of(side / 3) {
      room[part.starts[corner]] = min(room[part.starts[corner]], height)
    }
  }

  var parted = copy draft.positions
  for side in part.lips {
    (from, to) = (part.starts[side], part.end(side))
    inward = (draft.positions[to] - draft.positions[from]).perpendicular() / part.length(side)
    for point in [from, to] { parted[point] += inward * (room[point] * limit / 200) }
  }

  parted
}
