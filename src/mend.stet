// Closes the cuts that turn out not to be needed. The planner is greedy, so a later cut often does
// the work of an earlier one.
import ./cuts { Cuts, keeps_marks }
import ./drafts { Job }
import ./geometry { V2 }
import ./patch { divide }
import ./piece { Piece }

// Two pieces are joined only along at least this share of one's outline, since a neck would tear.
const least_contact = 0.15

// A piece is known by its first triangle, and `owners` says which piece each triangle is in.
type Bench { job: Job, pieces: Map<Int, Piece> = Map(), owners: List<Int> }

// `history` has the edges of each cut that was added. A piece that's ready stays ready.
pub fn mend(
  job: Job,
  edit edges: Cuts,
  take pieces: List<Piece>,
  history: [List<Int>],
) -> List<Piece> {
  claim keeps_marks(old edges, edges)

  var bench = Bench { job, owners: List.filled(job.surface.triangle_count(), 0) }
  for made in take pieces { bench.put(made) }
  for cut in history.sorted_by(cut => cut.sum(edge => job.surface.length(edge))) {
    _ = bench.try_closing(edit edges, cut)
  }

  smallest_first =
    bench.pieces.map((first, made) => (made.part.total_area(), first)).sorted_by(pair => pair)
  for (_, triangle) in smallest_first {
    for contact in bench.contacts(edges, bench.owners[triangle]) {
      if bench.try_closing(edit edges, contact) { break }
    }
  }

  var mended = List<Piece>()
  for _, made in bench.pieces { mended.push(close_idle_slits(job, edit edges, made)) }
  mended
}

// Closing a dart's root can leave its tip behind, as a slit along one edge. That has the same two
// ends on both banks, so it can't open, and the piece lies just as it did without it.
fn close_idle_slits(job: Job, edit edges: Cuts, made: Piece) -> Piece {
  claim keeps_marks(old edges, edges)

  idle = made.part.outlines()
    .filter(sides => sides.size == 2)
    .map(sides => job.surface.edge(made.part.mesh_side(sides[0])))
    .filter(edge => edges.states[edge] is :added)
  if idle.is_empty() { return made }

  for edge in idle { edges.close(edge) }
  [part] = divide(job.surface, made.part.triangles, edge => edges.is_cut(edge))
    else panic("closing a cut doesn't divide a piece")
  var positions = List.filled(part.points.size, V2.zero())
  for side, point in part.starts { positions[point] = made.start(side) }
  Piece(part, positions, job.limit)
}

fn Bench.put(edit self, take made: Piece) {
  first = made.part.triangles[0]
  for triangle in made.part.triangles { @owners[triangle] = first }
  @pieces[first] = made
}

fn Bench.piece(self, owner: Int) -> read Piece {
  @pieces.get(owner) else panic("owners are kept up to date")
}

fn Bench.banks(self, edge: Int) -> [Int; 2] {
  other = @job.surface.across[edge] else panic("a cut has two banks")
  [@owners[edge / 3], @owners[other / 3]]
}

// The added cuts between a piece and each neighbor that it could be joined to.
fn Bench.contacts(self, edges: Cuts, owner: Int) -> List<List<Int>> {
  (part, surface) = (@piece(owner).part, @job.surface)
  outline = part.outlines().flat_map(sides => copy sides)
  var by_neighbor = Map<Int, List<Int>>()
  for side in outline {
    edge = surface.edge(part.mesh_side(side))
    if edges.states[edge] is not :added { continue }
    for neighbor in @banks(edge) {
      if neighbor != owner { by_neighbor.get_or_insert(neighbor, []).push(edge) }
    }
  }

  least = least_contact * part.total_length(outline)
  by_neighbor.values().filter(contact => contact.sum(edge => surface.length(edge)) >= least)
}

// Closes the cut if everything that it touches is ready without it.
fn Bench.try_closing(edit self, edit edges: Cuts, cut: [Int]) -> Bool {
  claim keeps_marks(old edges, edges)

  closing = Set.of(cut)
  touched = Set.of(cut.flat_map(edge => @banks(edge))).keys()
  triangles = touched.flat_map(owner => @piece(owner).part.triangles)
  mended = @job
    .lay_flat(triangles, edge => edges.is_cut(edge) and not closing.has(edge))
    .map(draft => @job.inspect(draft))
  if not mended.all(made => made.is_ready()) { return false }

  for edge in cut { edges.close(edge) }
  for owner in touched { _ = @pieces.swap_remove(owner) }
  for made in take mended { @put(made) }
  true
}
