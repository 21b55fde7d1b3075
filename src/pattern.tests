import ./geometry { V2 }
import ./marks
import ./mesh { next_side }
import ./shapes { Kind, Material }

// For each numbered edge: its number, its piece and how many sides it has.
fn edges_of(marked: Str) -> List<(Int, Int, Int)> {
  surface = Mesh(shapes.sheet(4))
  made = Pattern(surface, marks.parse(marked, surface, Map()), 0.03)
  made.edges.map(edge => (edge.number, edge.bank.piece, edge.bank.sides.size))
}

expect edges_of("") == []
expect edges_of("seam 2 22") == [(1, 0, 4), (1, 1, 4)]
expect edges_of("seam 3 13") == [(1, 0, 2), (1, 0, 2)]
expect edges_of("seam 7 8") == [(1, 0, 1), (1, 0, 1)]
expect edges_of("seam around faces 6") == [(1, 0, 4), (1, 1, 4)]
expect edges_of("seam 2 22\nseam 12 15").map(edge => edge.0) == [1, 1, 2, 2, 3, 3]
expect [0, 25, 26, 701, 702].map(piece_name) == ["A", "Z", "AA", "ZZ", "AAA"]

test "the final check notices a lost or repeated triangle, and marks that weren't followed" {
  surface = Mesh(shapes.sheet(4))
  halves = Pattern(surface, marks.parse("seam 3 23", surface, Map()), 0.03).pieces
  expect find_homes(halves[..1], 32) is none and find_homes(halves + halves, 32) is none
  other_marks = marks.parse(each("protect faces 2 3", "seam 11 15"), surface, Map())
  expect not obeys(halves[0], surface, other_marks, 0.03)
}

test "the final check notices a piece of another model" {
  surface = Mesh(shapes.sheet(4))
  made = shapes.pattern_of(shapes.sheet(4)).pieces[0]
  expect is_part_of(made, surface)
  expect not is_part_of(made, each(Mesh(shapes.sheet(4), scale: 2), Mesh(shapes.crumpled(4, 1, 1))))
  expect not obeys(made, surface, marks.parse("", surface, Map()), 0.02)
}

test "the rules hold for any shape, holes and marks" (
  kind: Kind,
  material: Material,
  holes: List<u8>,
  areas: List<(u8, u8)>,
  wanted: List<u8>,
) {
  surface = Mesh(kind.model(holes))
  is_protected = surface.triangles().map(triangle => areas.any(((center, radius)) => {
    from = surface.vertices[Int(center) % surface.vertices.size]
    surface.corners(triangle).any(corner => (corner - from).length() <= F64(radius / 4))
  }))

  var marked = Cuts(surface, is_protected)
  for side in wanted {
    _ = marked.mark(surface.edge(Int(side) % surface.starts.size))
  }

  made = Pattern(surface, marked, material.limit)

  expect made.pieces.flat_map(one => one.part.triangles).sorted() == surface.triangles()
  numbers = made.numbers_by_side()
  for side, across in surface.across {
    piece = made.pieces[made.homes[side / 3].piece]
    expect piece.is_ready() or is_protected[side / 3]
    on_paper = (made.start(next_side(side)) - made.start(side)).length()
    if piece.is_ready() {
      expect (surface.length(side) / on_paper - 1).abs() <= material.limit
    }

    if numbers.has(side) {
      expect across is some(mate) and numbers.get(mate) == numbers.get(side)
    }

    other = across else continue
    if is_protected[side / 3] and is_protected[other / 3] { expect not numbers.has(side) }
    if marked.is_cut(surface.edge(side)) { expect numbers.has(side) }
    if not numbers.has(side) {
      expect made.homes[side / 3].piece == made.homes[other / 3].piece
      expect made.start(side) == made.start(next_side(other))
    }
  }
}

// Where a side of the mesh starts on paper.
fn Pattern.start(self, side: Int) -> V2 {
  home = @homes[side / 3]
  @pieces[home.piece].start(3 * home.index + side % 3)
}

// The number that's on each side of the mesh. No side has two, and no edge has a gap.
fn Pattern.numbers_by_side(self) -> Map<Int, Int> {
  var numbers = Map<Int, Int>()
  for edge in @edges {
    part = @pieces[edge.bank.piece].part
    for i, side in edge.bank.sides {
      expect i == 0 or part.end(edge.bank.sides[i - 1]) == part.starts[side]
      expect not numbers.has(part.mesh_side(side))
      numbers[part.mesh_side(side)] = edge.number
    }
  }

  numbers
}
