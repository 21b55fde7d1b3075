import ./obj
import ./shapes

test "the report names each seam's own pieces, and its length on the model" {
  // A is a square of 30 mm with a slit in it. B and C are the strips beside it and below it.
  marked = "seam 2 22\nseam 7 10\nseam 23 18"
  lines = report(Mesh(shapes.sheet(4)), shapes.pattern_of(shapes.sheet(4), marked)).lines()
  expect lines.filter(line => line.starts_with("Seam")) == [
    "Seam 1: joins A to C, 30 mm",
    "Seam 2: joins A to itself, 10 mm",
    "Seam 3: joins A to B, 30 mm",
    "Seam 4: joins B to C, 10 mm",
  ]
}

test "one piece that isn't ready is enough to say so, with its strain in percent" {
  shape = shapes.dome(12, 4)
  whole = shapes.pattern_of(shape, "protect faces 25-48", 0.01)
  lines = report(Mesh(shape), whole).lines()
  expect whole.pieces.any(made => made.is_ready())
  expect lines.count(line => line.contains("% strain is over the limit")) == 1
  expect lines[lines.size - 1].starts_with("NOT READY")
}

test "the last line blames a protected area just when an unready piece has some of one" {
  // No part touches another. The plate is always ready, and the sliver and the cone never are.
  (has_sliver, has_cone) = (each(false, true), each(false, true))
  (is_plate_protected, is_sliver_protected) = (each(false, true), each(false, true))
  var model = "v 0 50 0\nv 50 50 0\nv 0 90 0\ng plate\nf 1 2 3\n"
  var marked = if is_plate_protected { "protect plate\n" } else { "" }
  if has_sliver {
    model += "v 0 0 0\nv 600 0 0\nv 360 0.000002 0\ng sliver\nf -3 -2 -1\n"
    if is_sliver_protected { marked += "protect sliver\n" }
  }

  if has_cone {
    model += "v 0 0 50\nv 30 0 50\nv 0 30 50\nv 10 10 70\n"
    model += "g cone\nf -4 -3 -1\nf -3 -2 -1\nf -2 -4 -1\n"
    marked += "protect cone\n"
  }

  shape = obj.parse(model)
  last = report(Mesh(shape), shapes.pattern_of(shape, marked, 0.0001)).lines().last()
  expect last
    == if has_cone or (has_sliver and is_sliver_protected) {
      "NOT READY: a protected area won't lie flat. Protect less of it, or use a stretchier material."
    } else if has_sliver {
      "NOT READY: a triangle is too thin to lay flat. Use a larger --stretch."
    } else {
      "Every piece is ready to cut."
    }
}

expect percent(0.031234) == "3.12%"

test "the report says what's on each page" {
  sizes = List.filled(7, (300.0, 200.0)) + [(170.0, 170.0), (160.0, 160.0), (50.0, 50.0)]
  lines = describe_pages(Booklet(shapes.pattern_of(shapes.plates(sizes)), 5, :a4)).lines()
  expect lines[0] == "Pages 1 to 2: A"
    and lines[6..] == [
      "Pages 13 to 14: G",
      "Page 15: H, J",
      "Page 16: I",
      "Pages 17 to 18: maps",
      "Print 18 pages of A4 at 100%.",
    ]
}
