// Decides where to cut. While a piece isn't ready, it tries a few cuts and keeps the one that frees
// the most strain energy for its length. Each round cuts another edge, so it comes to an end.
import parallel
import ./cuts { Cuts, keeps_marks }
import ./darts { Root, Survey }
import ./energy { Membrane }
import ./flatten { flatten }
import ./geometry { V2 }
import ./mesh { Mesh }
import ./patch { Patch, divide }
import ./piece { Piece }
import ./split

// A cut of any length is one more thing to glue. `fuss` counts that, in widths of the piece.
data Proposal { sides: List<Int>, fuss: F64 = 0 }

const fuss_of_a_piece = 1.5

type Job { surface: read Mesh, limit: F64 }

// A flattened patch that hasn't been inspected.
data Draft { part: Patch, positions: List<V2>, energy: F64 }

// What cutting these edges of the mesh would leave.
data Trial { edges: List<Int>, merit: F64, drafts: List<Draft> }

// `limit` is the share by which the material can stretch. A piece is left unready only if it's
// protected all over.
pub fn plan(surface: Mesh, edit edges: Cuts, limit: F64) -> List<Piece> {
  claim keeps_marks(old edges, edges)

  job = Job { surface, limit }
  for edge in job.around_hopeless_areas(edges) { edges.add(edge) }
  var pending = job.lay_flat(surface.triangles(), edge => edges.is_cut(edge))
  var finished = List<Piece>()
  while pending.pop() is some(draft) {
    inspected = job.inspect(draft)
    if job.best_cut(edges, draft, inspected) is some(trial) {
      for edge in trial.edges { edges.add(edge) }
      pending += trial.drafts
    } else {
      finished.push(inspected)
    }
  }

  finished
}

fn Job.lay_flat(self, triangles: [Int], is_cut: fn(Int) -> Bool) -> List<Draft> {
  divide(@surface, triangles, is_cut).map(part => {
    membrane = Membrane(part, @limit)
    positions = flatten(part, membrane)
    Draft { part, positions, energy: membrane.load(positions).energy }
  })
}

fn Job.inspect(self, draft: Draft) -> Piece {
  Piece(draft.part, with_lips_parted(draft, @limit), @limit)
}

// The banks of a cut through a flat place land on each other, and rounding would make them overlap.
// This draws them back by a hair, for about a hundredth of the strain that's allowed.
fn with_lips_parted(draft: Draft, limit: F64) -> List<V2> {
  part = draft.part
  var room = List.filled(part.points.size, F64.infinity())
  for side in 0..part.starts.size {
    height = 2 * part.area(side / 3) / part.length(side)
    for corner in mesh.sides_of(side / 3) {
      room[part.starts[corner]] = min(room[part.starts[corner]], height)
    }
  }

  var parted = copy draft.positions
  for side in part.lips {
    (from, to) = (part.starts[side], part.end(side))
    inward = (draft.positions[to] - draft.positions[from]).perpendicular() / part.length(side)
    for point in [from, to] { parted[point] += inward * (room[point] * limit / 200) }
  }

  parted
}

// No cut can help a protected area that won't lie flat even by itself. Each is cut out whole, so
// that the rest of the model can be ready.
fn Job.around_hopeless_areas(self, edges: Cuts) -> List<Int> {
  protected = @surface.triangles().filter(triangle => edges.is_protected[triangle])
  var border = List<Int>()
  for draft in @lay_flat(protected, _ => false) {
    if @inspect(draft).is_ready() { continue }
    for side in draft.part.outlines()
        .flat_map(sides => sides.map(side => draft.part.mesh_side(side))) {
      edge = @surface.edge(side)
      if @surface.across[side] is not none and not edges.is_cut(edge) { border.push(edge) }
    }
  }

  border
}

fn Job.best_cut(self, edges: Cuts, draft: Draft, inspected: Piece) -> Trial? {
  is_protected = draft.part.triangles.map(triangle => edges.is_protected[triangle])
  proposals = propose(draft, inspected, is_protected).filter(cut => not cut.sides.is_empty())
  var trials = parallel.map(proposals, cut => @try_cut(edges, draft, cut))
  trials.swap_remove(try trials.find_max_by(trial => trial.merit))
}

fn propose(draft: Draft, inspected: Piece, is_protected: [Bool]) -> List<Proposal> {
  part = draft.part
  match inspected.verdict {
    :ready => []
    :overlaps(first, second) => {
      sides = split.between(part, is_protected, first, second) else split.around(part, is_protected)
      [Proposal { sides }]
    }
    :flips | :stretches => {
      survey = Survey(inspected, draft.positions, is_protected)
      wedges = Root.all.flat_map(root => survey.darts(root)
        .map(sides => Proposal { sides, fuss: root.fuss }))
      wedges + [
        Proposal { sides: survey.slit(inspected.worst_place()) else [], fuss: Root.outline.fuss },
        Proposal { sides: split.in_half(part, is_protected) else [] },
        Proposal { sides: split.around(part, is_protected) },
      ]
    }
  }
}

fn Job.try_cut(self, edges: Cuts, draft: Draft, cut: Proposal) -> Trial {
  part = draft.part
  extra = Set.of(cut.sides.map(side => @surface.edge(part.mesh_side(side))))
  drafts = @lay_flat(part.triangles, edge => edges.is_cut(edge) or extra.has(edge))
  fuss = cut.fuss + fuss_of_a_piece * F64(drafts.size - 1)
  cost = part.total_length(cut.sides) + fuss * part.total_area().sqrt()
  Trial {
    edges: extra.keys(),
    merit: (draft.energy - drafts.sum(left => left.energy)) / cost,
    drafts,
  }
}
