import random
import ./mesh { Mesh }
import ./model { Model }
import ./shapes

// Cuts every edge of a shape, one at a time, and then mends it.
fn shred_and_mend(shape: Model, remembers: Bool) -> List<Piece> {
  surface = Mesh(shape)
  job = Job { surface, limit: 0.03 }
  var edges = Cuts(surface, List.filled(surface.triangle_count(), false))
  history = shapes.uncut(shape).joined_sides((_, _) => true).map(edge => List.filled(1, edge))
  for cut in history { edges.add(cut[0]) }
  shreds = job.lay_flat(surface.triangles(), _ => true).map(draft => job.inspect(draft))
  mend(job, edit edges, shreds, if remembers { history } else { [] })
}

expect shred_and_mend(shapes.sheet(3), true).map(made => made.part.lips.size) == [0]

test "the one cut that a cone needs stays open" {
  [cone] = shred_and_mend(shapes.dome(8, 1), true) else panic("it's one piece")
  expect cone.is_ready() and cone.part.lips.size == 2
}

test "neighbors are joined, whichever cuts parted them" {
  expect shred_and_mend(shapes.sheet(1), false).size == 1
}

test "an added slit that can't open is closed wherever it is, and a marked one is kept" (
  seed: u64,
) {
  var rng = random.new(seed)
  surface = Mesh(shapes.crumpled(6, 1, seed))
  job = Job { surface, limit: 0.03 }
  var edges = Cuts(surface, List.filled(surface.triangle_count(), false)), marked = 0

  // The slits keep clear of the rim and of each other.
  var touched = Set.of(surface.rim().map(side => surface.starts[side]))
  for _ in 0..20 {
    edge = surface.edge(rng.below(surface.starts.size))
    ends = [surface.starts[edge], surface.end(edge)]
    if ends.any(end => touched.has(end)) { continue }
    touched.extend(ends)
    if rng.below(3) == 0 and edges.mark(edge) { marked += 1 } else { edges.add(edge) }
  }

  slit =
    job.lay_flat(surface.triangles(), edge => edges.is_cut(edge)).map(draft => job.inspect(draft))
  [mended] = mend(job, edit edges, slit, []) else panic("it's one piece")
  expect mended.part.lips.size == 2 * marked and not edges.states.has(:added)
  expect mended.flat == slit[0].flat
}
