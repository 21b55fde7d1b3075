// Finds the edges where a surface bends sharply, and makes them seams.
import ./cuts { Cuts, EdgeState, keeps_marks }
import ./mesh { Mesh }

// In degrees. A bend counts if it falls short by less than this.
const shortfall = 0.001

// In degrees. A bend that falls short by just that much may be measured this much sharper.
const rounding = 1e-8

// The edges where the surface bends by at least that many degrees, either way.
pub fn find(surface: Mesh, degrees: F64) -> List<Int> {
  var edges = List<Int>()
  for side, across in surface.across {
    other = across else continue
    if side < other and degrees - bend(surface, side / 3, other / 3) < shortfall - rounding {
      edges.push(side)
    }
  }

  edges
}

// The angle between the ways that two triangles face, in degrees.
fn bend(surface: Mesh, first: Int, second: Int) -> F64 {
  (a, b) = (surface.area_vector(first), surface.area_vector(second))
  a.cross(b).length().atan2(a.dot(b)).to_degrees()
}

// Adds the creases to the maker's own seams. She didn't choose each one, so it's no mistake if one
// is in a protected area. It's just left whole there.
pub fn mark(edit marked: Cuts, creases: [Int]) {
  claim every edge, state in old marked.states {
    marked.states[edge]
      == if creases.has(edge) and state is not :protected { EdgeState.marked } else { state }
  }

  // She loses no seam of her own, and nothing that she protected is cut.
  claim keeps_marks(old marked, marked)

  for edge in creases { _ = marked.mark(edge) }
}
