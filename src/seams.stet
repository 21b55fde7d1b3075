// Pairs up the edges of the pieces, and numbers each pair.
import ./mesh { Mesh }
import ./piece { Piece }

// A triangle or a side of one of the pieces.
pub data Place { piece: Int, index: Int }

// A stretch of a piece's outline. It runs from one meeting of seams to the next.
pub data Bank { piece: Int, sides: List<Int> }

// The two banks run opposite ways.
data Seam { first: Bank, second: Bank }

pub data NumberedEdge { number: Int, bank: Bank }

// `homes` says where each of the mesh's triangles is.
pub fn numbered_edges(surface: Mesh, pieces: [Piece], homes: [Place]) -> List<NumberedEdge> {
  claim each_number_is_on_two(result)

  number(Assembly { surface, pieces, homes }.seams())
}

pub spec fn each_number_is_on_two(edges: [NumberedEdge]) -> Bool {
  every edge in edges { edges.count(other => other.number == edge.number) == 2 }
}

fn number(seams: [Seam]) -> List<NumberedEdge> {
  claim each_number_is_on_two(result), result.size == 2 * seams.size

  var edges = List<NumberedEdge>()
  for index, seam in seams {
    invariant every edge in edges { 1 <= edge.number <= index }

    edges.push(NumberedEdge { number: index + 1, bank: seam.first })
    edges.push(NumberedEdge { number: index + 1, bank: seam.second })
  }

  edges
}

type Assembly { surface: read Mesh, pieces: [Piece], homes: [Place] }

fn Assembly.seams(self) -> List<Seam> {
  var seams = List<Seam>(), paired = Set<Place>()
  for piece, made in @pieces {
    for outline in made.part.outlines() {
      for sides in @runs(piece, outline) {
        if paired.has(Place { piece, index: sides[0] }) { continue }
        mates = sides.reversed().filter_map(index => @mate(Place { piece, index }))
        other = mates.first() else continue
        paired.extend(mates)
        seams.push(Seam {
          first: Bank { piece, sides },
          second: Bank { piece: other.piece, sides: mates.map(mate => mate.index) },
        })
      }
    }
  }

  seams
}

// The side that's glued to this one, or none on the rim.
fn Assembly.mate(self, side: Place) -> Place? {
  other = try @surface.across[@pieces[side.piece].part.mesh_side(side.index)]
  home = @homes[other / 3]
  Place { piece: home.piece, index: 3 * home.index + other % 3 }
}

// Breaks an outline wherever a seam ends.
fn Assembly.runs(self, piece: Int, outline: [Int]) -> List<List<Int>> {
  size = outline.size
  goes_on =
    List.filled_by(size, i => @is_one_seam(piece, outline[(i + size - 1) % size], outline[i]))
  start = goes_on.find(false) else 0  // A seam that's a ring can start anywhere.
  var runs = List<List<Int>>()
  for i in start..start + size {
    if i == start or not goes_on[i % size] { runs.push([]) }
    runs[runs.size - 1].push(outline[i % size])
  }

  runs
}

// A seam goes on from one side to the next if their mates meet too, but not round a dart's tip.
fn Assembly.is_one_seam(self, piece: Int, side: Int, next: Int) -> Bool {
  mate = @mate(Place { piece, index: side }) else return false
  next_mate = @mate(Place { piece, index: next }) else return false
  other = @pieces[mate.piece].part
  mate != Place { piece, index: next }
    and next_mate.piece == mate.piece
    and other.end(next_mate.index) == other.starts[mate.index]
}
