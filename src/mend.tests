import ./mesh { Mesh }
import ./model { Model }
import ./shapes

// Cuts every edge of a shape, one at a time, and then mends it.
fn shred_and_mend(shape: Model, remembers: Bool) -> List<Piece> {
  surface = Mesh(shape)
  job = Job { surface, limit: 0.03 }
  var edges = Cuts(surface, List.filled(surface.triangle_count(), false))
  history = shapes.uncut(shape).joined_sides((_, _) => true).map(edge => List.filled(1, edge))
  for cut in history { edges.add(cut[0]) }
  shreds = job.lay_flat(surface.triangles(), _ => true).map(draft => job.inspect(draft))
  mend(job, edit edges, shreds, if remembers { history } else { [] })
}

expect shred_and_mend(shapes.sheet(3), true).map(made => made.part.lips.size) == [0]

test "the one cut that a cone needs stays open" {
  [cone] = shred_and_mend(shapes.dome(8, 1), true) else panic("it's one piece")
  expect cone.is_ready() and cone.part.lips.size == 2
}

test "neighbors are joined, whichever cuts parted them" {
  expect shred_and_mend(shapes.sheet(1), false).size == 1
}
