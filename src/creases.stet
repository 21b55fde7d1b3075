// Finds the edges where a surface bends sharply, and makes them seams.
import ./cuts { Cuts, EdgeState, keeps_marks }
import ./mesh { Mesh }
import ./model { Model }

// In degrees. A bend counts if it falls short by less than this.
const shortfall = 0.001

// In degrees. A bend that falls short by just that much may be measured this much sharper.
const rounding = 1e-8

// The shape's mesh, and its edges that bend by at least that many degrees, either way.
//
// A bend depends on how the faces are divided into triangles, so it's measured where they're all
// divided steadily. In the mesh that's returned, just the faces with a crease across them are.
pub fn find(shape: Model, scale: F64, degrees: F64) -> (Mesh, List<Int>) {
  measured = Mesh(shape, scale, steady: Set.of(List.filled_by(shape.faces.size, face => face)))
  var sharp = Set<(Int, Int)>(), folded = Set<Int>()
  for side, across in measured.across {
    other = across else continue
    if degrees - bend(measured, side / 3, other / 3) >= shortfall - rounding { continue }
    sharp.add(measured.ends(side))
    if measured.faces[side / 3] == measured.faces[other / 3] {
      folded.add(measured.faces[side / 3])
    }
  }

  surface = Mesh(shape, scale, steady: folded)
  (surface, surface.edges().filter(edge => sharp.has(surface.ends(edge))))
}

// The angle between the ways that two triangles face, in degrees.
fn bend(surface: Mesh, first: Int, second: Int) -> F64 {
  (a, b) = (surface.area_vector(first), surface.area_vector(second))
  a.cross(b).length().atan2(a.dot(b)).to_degrees()
}

// Adds the creases to the maker's own seams. She didn't choose each one, so it's no mistake if one
// is in a protected area. It's just left whole there.
pub fn mark(edit marked: Cuts, creases: [Int]) {
  claim every edge, state in old marked.states {
    marked.states[edge]
      == if creases.has(edge) and state is not :protected { EdgeState.marked } else { state }
  }

  // She loses no seam of her own, and nothing that she protected is cut.
  claim keeps_marks(old marked, marked)

  for edge in creases { _ = marked.mark(edge) }
}
