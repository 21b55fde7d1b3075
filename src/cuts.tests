import ./shapes

// It asks about every side, so that a cut shows even if it was put on the wrong one of the two.
pub fn cut_edges(surface: Mesh, marked: Cuts) -> List<Int> {
  surface.sides().filter(side => marked.is_cut(side))
}

test "only an edge between two protected triangles refuses a seam" {
  square = Mesh(shapes.sheet(1))
  diagonal = square.across.find_where(other => other is not none) else panic("it has one")
  (first, second) = (each(false, true), each(false, true))
  var edges = Cuts(square, [first, second])
  expect edges.mark(diagonal) == not (first and second)
  expect edges.is_cut(diagonal) == not (first and second)
}
