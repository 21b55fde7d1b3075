// Decides where to cut. While a piece isn't ready, it tries a few cuts and keeps the one that frees
// the most excess energy for its length. Each round cuts another edge, so it comes to an end.
import parallel
import ./cuts { Cuts, keeps_marks }
import ./darts { Root, Survey }
import ./drafts { Draft, Job }
import ./mend { mend }
import ./mesh { Mesh }
import ./piece { Piece }
import ./split

// A cut of any length is one more thing to glue. `fuss` counts that, in widths of the piece.
data Proposal { sides: List<Int>, fuss: F64 = 0 }

const fuss_of_a_piece = 4.0

// A tube is plain if one slit leaves it with no more strain than this share of the limit.
const plain_strain = 0.25

// What cutting these edges of the mesh would leave.
data Trial { edges: List<Int>, merit: F64, parts: List<Draft> }

// `limit` is the share by which the material can stretch. A piece is left unready only if it's
// protected all over, or is a triangle that's too thin to lay flat.
pub fn plan(surface: Mesh, edit edges: Cuts, limit: F64) -> List<Piece> {
  claim keeps_marks(old edges, edges)

  job = Job { surface, limit }
  for edge in around_hopeless_areas(job, edges) { edges.add(edge) }
  var pending = job.lay_flat(surface.triangles(), edge => edges.is_cut(edge))
  var finished = List<Piece>(), history = List<List<Int>>()
  while pending.pop() is some(draft) {
    inspected = job.inspect(draft)
    if best_cut(job, edges, draft, inspected) is some(trial) {
      for edge in trial.edges { edges.add(edge) }
      history.push(trial.edges)
      pending += trial.parts
    } else {
      finished.push(inspected)
    }
  }

  mend(job, edit edges, finished, history)
}

// No cut can help a protected area that won't lie flat even by itself. Each is cut out whole, so
// that the rest of the model can be ready.
fn around_hopeless_areas(job: Job, edges: Cuts) -> List<Int> {
  protected = job.surface.triangles().filter(triangle => edges.is_protected[triangle])
  var border = List<Int>()
  for draft in job.lay_flat(protected, _ => false) {
    if job.inspect(draft).is_ready() { continue }
    for side in draft.part.outlines()
        .flat_map(sides => sides.map(side => draft.part.mesh_side(side))) {
      edge = job.surface.edge(side)
      if job.surface.across[side] is not none and not edges.is_cut(edge) { border.push(edge) }
    }
  }

  border
}

fn best_cut(job: Job, edges: Cuts, draft: Draft, inspected: Piece) -> Trial? {
  is_protected = draft.part.triangles.map(triangle => edges.is_protected[triangle])
  if unroll_tube(job, edges, draft, inspected, is_protected) is some(trial) { return trial }

  proposals = propose(draft, inspected, is_protected).filter(cut => not cut.sides.is_empty())
  var trials = parallel.map(proposals, cut => try_cut(job, edges, draft, cut))
  trials.swap_remove(try trials.find_max_by(trial => trial.merit))
}

// One slit is all that a plain tube needs. That comes before any other cut, since a tube that's
// squashed flat may flip, stretch or overlap by chance, and its energy is no guide.
fn unroll_tube(
  job: Job,
  edges: Cuts,
  draft: Draft,
  inspected: Piece,
  is_protected: [Bool],
) -> Trial? {
  outlines = draft.part.outlines()
  if inspected.is_ready() or outlines.size != 2 { return none }

  // A ring that earlier cuts left over isn't a tube of the maker's.
  rims = outlines.flat_map(sides => sides.map(side => job.surface.edge(draft.part.mesh_side(side))))
  if rims.any(edge => edges.states[edge] is :added) { return none }

  sides = try Survey(inspected, draft.positions, is_protected).slit()
  trial = try_cut(job, edges, draft, Proposal { sides })
  [slit] = trial.parts else return none
  opened = job.inspect(slit)
  if opened.is_ready() and opened.worst_strain() <= plain_strain * job.limit { trial } else { none }
}

fn propose(draft: Draft, inspected: Piece, is_protected: [Bool]) -> List<Proposal> {
  part = draft.part
  match inspected.verdict {
    :ready => []
    :overlaps(first, second) => {
      sides = split.between(part, is_protected, first, second) else split.around(part, is_protected)
      [Proposal { sides }]
    }
    :flips | :stretches => {
      survey = Survey(inspected, draft.positions, is_protected)
      wedges = Root.all.flat_map(root => survey.darts(root)
        .map(sides => Proposal { sides, fuss: root.fuss }))
      wedges + [
        Proposal { sides: survey.slit() else [], fuss: Root.outline.fuss },
        Proposal { sides: split.in_half(part, is_protected) else [] },
        Proposal { sides: split.around(part, is_protected) },
      ]
    }
  }
}

fn try_cut(job: Job, edges: Cuts, draft: Draft, cut: Proposal) -> Trial {
  part = draft.part
  extra = Set.of(cut.sides.map(side => job.surface.edge(part.mesh_side(side))))
  parts = job.lay_flat(part.triangles, edge => edges.is_cut(edge) or extra.has(edge))
  fuss = cut.fuss + fuss_of_a_piece * F64(parts.size - 1)
  cost = part.total_length(cut.sides) + fuss * part.total_area().sqrt()
  Trial {
    edges: extra.keys(),
    merit: (draft.excess - parts.sum(left => left.excess)) / cost,
    parts,
  }
}
