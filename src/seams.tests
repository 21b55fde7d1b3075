import ./shapes

// The sheet is cut in three, by seams that meet in a T.
const tee = "seam 3 23\nseam 13 15"

test "the final check notices banks that don't join" {
  (surface, whole) = (Mesh(shapes.sheet(4)), shapes.pattern_of(shapes.sheet(4), tee))
  for i, first in whole.edges {
    for j, second in whole.edges {
      is_pair = i != j and first.number == second.number
      expect are_mates(surface, whole.pieces, first.bank, second.bank) == is_pair
    }
  }

  (first, second) = (whole.edges[0].bank, whole.edges[1].bank)
  (one, other) = each(
    (first.sides, second.sides.reversed()),
    (first.sides.reversed(), second.sides.reversed()),
    (first.sides, copy second.sides[1..]),
    ([], []),
  )
  expect not are_mates(
    surface,
    whole.pieces,
    Bank { ..first, sides: one },
    Bank { ..second, sides: other },
  )
}

test "the final check notices a cut with no number or with two, and a number on no cut" {
  (surface, whole) = (Mesh(shapes.sheet(4)), shapes.pattern_of(shapes.sheet(4), tee))
  (made, edges) = (whole.pieces[0], whole.edges)
  expect numbers_each_cut(surface, made, 0, edges)
  expect not numbers_each_cut(surface, made, 0, edges[2..])
  for side in 0..made.part.across.size {
    extra = NumberedEdge { number: 9, bank: Bank { piece: 0, sides: [side] } }
    expect not numbers_each_cut(surface, made, 0, edges + [extra])
  }
}
