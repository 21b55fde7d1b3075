// Pairs up the edges of the pieces, and numbers each pair.
import ./mesh { Mesh }
import ./patch { Patch }
import ./piece { Piece }

// A triangle or a side of one of the pieces.
pub data Place { piece: Int, index: Int }

// A part of a piece's outline. It runs from one meeting of seams to the next.
pub data Bank { piece: Int, sides: List<Int> }

// The two banks run opposite ways.
data Seam { first: Bank, second: Bank }

pub data NumberedEdge { number: Int, bank: Bank }

// `homes` says where each of the mesh's triangles is.
pub fn numbered_edges(surface: Mesh, pieces: [Piece], homes: [Place]) -> List<NumberedEdge> {
  claim each_number_is_on_two(result), numbers_show_the_joins(surface, pieces, result)

  seams = Assembly { surface, pieces, homes }.seams()
  if not seams.all(seam => are_mates(surface, pieces, seam.first, seam.second)) {
    panic("a seam's two banks don't join")
  }

  edges = number(seams)
  for piece, made in pieces {
    if not numbers_each_cut(surface, made, piece, edges) { panic("a cut doesn't have one number") }
  }

  edges
}

// Every cut has a number, and two edges that have the same one are the two that join.
pub spec fn numbers_show_the_joins(surface: Mesh, pieces: [Piece], edges: [NumberedEdge]) -> Bool {
  (every piece, made in pieces { numbers_each_cut(surface, made, piece, edges) })
    and every j, second in edges {
      every i in 0..j {
        if edges[i].number == second.number {
          are_mates(surface, pieces, edges[i].bank, second.bank)
        }
      }
    }
}

// Whether each bank is an unbroken line, and the model has them side by side from end to end.
fn are_mates(surface: Mesh, pieces: [Piece], first: Bank, second: Bank) -> Bool {
  (one, other, size) = (pieces[first.piece].part, pieces[second.piece].part, first.sides.size)
  size > 0
    and second.sides.size == size
    and is_unbroken(one, first.sides)
    and is_unbroken(other, second.sides)
    and every i, side in first.sides {
      surface.across[one.mesh_side(side)] == other.mesh_side(second.sides[size - 1 - i])
    }
}

fn is_unbroken(part: Patch, sides: [Int]) -> Bool {
  every i in 1..sides.size { part.end(sides[i - 1]) == part.starts[sides[i]] }
}

// Whether the edges have each cut side of the piece once, and none of its rim or its inside.
fn numbers_each_cut(surface: Mesh, made: Piece, piece: Int, edges: [NumberedEdge]) -> Bool {
  var times = List.filled(made.part.across.size, 0)
  for edge in edges {
    if edge.bank.piece != piece { continue }
    for side in edge.bank.sides { times[side] += 1 }
  }

  every side, across in made.part.across {
    is_cut = across is none and surface.across[made.part.mesh_side(side)] is not none
    times[side] == if is_cut { 1 } else { 0 }
  }
}

pub spec fn each_number_is_on_two(edges: [NumberedEdge]) -> Bool {
  every edge in edges { edges.count(other => other.number == edge.number) == 2 }
}

fn number(seams: [Seam]) -> List<NumberedEdge> {
  claim each_number_is_on_two(result), result.size == 2 * seams.size
  claim every i, edge in result {
    edge.number == i / 2 + 1
      and edge.bank == if i % 2 == 0 { seams[i / 2].first } else { seams[i / 2].second }
  }

  var edges = List<NumberedEdge>()
  for index, seam in seams {
    invariant every edge in edges { 1 <= edge.number <= index }

    edges.push(NumberedEdge { number: index + 1, bank: seam.first })
    edges.push(NumberedEdge { number: index + 1, bank: seam.second })
  }

  edges
}

type Assembly { surface: read Mesh, pieces: [Piece], homes: [Place] }

fn Assembly.seams(self) -> List<Seam> {
  var seams = List<Seam>(), paired = Set<Place>()
  for piece, made in @pieces {
    for outline in made.part.outlines() {
      for sides in @runs(piece, outline) {
        if paired.has(Place { piece, index: sides[0] }) { continue }
        mates = sides.reversed().filter_map(index => @mate(Place { piece, index }))
        other = mates.first() else continue
        paired.extend(mates)
        seams.push(Seam {
          first: Bank { piece, sides },
          second: Bank { piece: other.piece, sides: mates.map(mate => mate.index) },
        })
      }
    }
  }

  seams
}

// The side that's glued to this one, or none on the rim.
fn Assembly.mate(self, side: Place) -> Place? {
  other = try @surface.across[@pieces[side.piece].part.mesh_side(side.index)]
  home = @homes[other / 3]
  Place { piece: home.piece, index: 3 * home.index + other % 3 }
}

// Breaks an outline wherever a seam ends.
fn Assembly.runs(self, piece: Int, outline: [Int]) -> List<List<Int>> {
  size = outline.size
  goes_on =
    List.filled_by(size, i => @is_one_seam(piece, outline[(i + size - 1) % size], outline[i]))
  start = goes_on.find(false) else 0  // A seam that's a ring can start anywhere.
  var runs = List<List<Int>>()
  for i in start..start + size {
    if i == start or not goes_on[i % size] { runs.push([]) }
    runs[runs.size - 1].push(outline[i % size])
  }

  runs
}

// A seam goes on from one side to the next if their mates meet too, but not round a dart's tip.
fn Assembly.is_one_seam(self, piece: Int, side: Int, next: Int) -> Bool {
  mate = @mate(Place { piece, index: side }) else return false
  next_mate = @mate(Place { piece, index: next }) else return false
  other = @pieces[mate.piece].part
  mate != Place { piece, index: next }
    and next_mate.piece == mate.piece
    and other.end(next_mate.index) == other.starts[mate.index]
}
