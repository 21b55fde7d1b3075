import ./shapes

test "the report names each seam's own pieces, and its length on the model" {
  // A is a square of 30 mm with a slit in it. B and C are the strips beside it and below it.
  marked = "seam 2 22\nseam 7 10\nseam 23 18"
  lines = report(Mesh(shapes.sheet(4)), shapes.pattern_of(shapes.sheet(4), marked)).lines()
  expect lines.filter(line => line.starts_with("Seam")) == [
    "Seam 1: joins A to C, 30 mm",
    "Seam 2: joins A to itself, 10 mm",
    "Seam 3: joins A to B, 30 mm",
    "Seam 4: joins B to C, 10 mm",
  ]
}

test "one piece that isn't ready is enough to say so, with its strain in percent" {
  shape = shapes.dome(12, 4)
  whole = shapes.pattern_of(shape, "protect faces 25-48", 0.01)
  lines = report(Mesh(shape), whole).lines()
  expect whole.pieces.any(made => made.is_ready())
  expect lines.count(line => line.contains("% strain is over the limit")) == 1
  expect lines[lines.size - 1].starts_with("NOT READY")
}

expect percent(0.031234) == "3.12%"
