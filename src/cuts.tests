import ./shapes

test "only an edge between two protected triangles refuses a seam" {
  square = Mesh(shapes.sheet(1))
  diagonal = square.across.find_where(other => other is not none) else panic("it has one")
  (first, second) = (each(false, true), each(false, true))
  var edges = Cuts(square, [first, second])
  expect edges.mark(diagonal) == not (first and second)
  expect edges.is_cut(diagonal) == not (first and second)
}
