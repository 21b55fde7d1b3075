import random
import ./creases
import ./geometry { v3 }
import ./marks
import ./model { Model }
import ./shapes

fn pieces_of(shape: Model, limit: F64, marked: Str = "") -> List<Piece> {
  surface = Mesh(shape)
  var edges = marks.parse(marked, surface, shape.groups)
  plan(surface, edit edges, limit)
}

fn is_one_ready_piece(pieces: [Piece]) -> Bool { pieces is [only] and only.is_ready() }

test "a flat sheet stays in one piece, even with a slit in it" {
  marked = each("", "seam 3 13", "seam 7 9", "seam 7 8", "seam 2 12 14")
  expect is_one_ready_piece(pieces_of(shapes.sheet(4), each(0.0001, 0.03), marked))
}

test "a tube gets one slit" {
  pieces = pieces_of(shapes.tube(12, 3), 0.03)
  expect is_one_ready_piece(pieces)
  expect pieces[0].part.total_length(pieces[0].part.lips).is_near(2 * 60, 1e-9)
}

// Checks that a piece is ready, and that its only cut is as short as one from rim to rim can be.
fn expect_one_slit(made: Piece, slant: F64) {
  expect made.is_ready() and made.part.outlines().size == 1
  expect made.part.total_length(made.part.lips).is_near(2 * slant, 0.01)
}

test "a sleeve of 24 sides and 5 rows gets one slit" {
  [only] = pieces_of(shapes.sleeve(24, 5, 300, 50, 30), 0.03) else panic("it's one piece")
  expect_one_slit(only, 300.0.hypot(20))
}

test "any tube, tapered sleeve or bucket's wall gets one straight slit, at any tilt" (seed: u64) {
  var rng = random.new(seed)
  (columns, rows, height) = (3 + rng.below(30), 1 + rng.below(6), 40 + 400 * rng.float())
  (top, has_lid) = (each(50, 10 + 80 * rng.float()), columns >= 12 and rng.below(2) == 0)
  var shape = shapes.sleeve(columns, rows, height, 50, top)
  if has_lid {
    shape.faces.push(List.filled_by(columns, column => rows * (columns + 1) + column))
  }

  if rng.below(2) == 0 {
    shape = shapes.placed(shape, seed, 1, [3, 6, 13][rng.below(3)])
  }

  (surface, creased) = creases.find(shape, 1, if has_lid { 40 } else { 180 })
  var edges = marks.parse("", surface, Map())
  creases.mark(edit edges, creased)
  pieces = plan(surface, edit edges, 0.03).sorted_by(made => made.part.triangles[0])
  expect pieces.size == if has_lid { 2 } else { 1 }
  expect_one_slit(pieces[0], height.hypot(top - 50))
}

test "a dome gets darts only if the material needs them, and more if it's stiffer" {
  lengths = [0.4, 0.12, 0.06].map(limit => {
    pieces = pieces_of(shapes.dome(24, 6), limit)
    expect is_one_ready_piece(pieces)
    pieces[0].part.total_length(pieces[0].part.lips)
  })

  expect 0 == lengths[0] and lengths[0] < lengths[1] < lengths[2]
}

// A slit along one edge has the same two ends on both banks, so it can't open.
fn has_idle_slit(pieces: [Piece]) -> Bool {
  pieces.any(made => made.part.outlines().any(sides => sides.size == 2))
}

test "a plain dome gets no slit that can't open" {
  expect not has_idle_slit(pieces_of(shapes.dome(32, 10), 0.03))
}

test "a cone gets one dart, to its point" {
  pieces = pieces_of(shapes.dome(8, 1), 0.03)
  expect is_one_ready_piece(pieces) and pieces[0].part.lips.size == 2
}

test "every piece of an unprotected shape ends up ready" {
  shape = each(
    shapes.dome(12, 4),
    shapes.ball(10, 6),
    shapes.tube(9, 2),
    shapes.doughnut(10, 6),
    shapes.saddle(6),
    shapes.crumpled(6, 20, 1),
  )
  expect pieces_of(shape, each(0.0001, 0.03, 1.0)).all(made => made.is_ready())
}

test "a long sliver lies flat" {
  (length, middle) = each((600.0, 300.0), (800.0, 100.0))
  sliver = Model {
    vertices: [v3(0, 0, 0), v3(length, 0, 0), v3(middle, 2e-6, 0)],
    faces: [[0, 1, 2]],
  }

  expect is_one_ready_piece(pieces_of(sliver, 0.03))
}

test "every piece is ready, however long and thin the model's slivers are" (seed: u64) {
  var rng = random.new(seed)
  length = each(30.0, 600.0, 9000.0)
  var shape = Model { vertices: [v3(0, 0, 0), v3(length, 0, 0)] }

  // Each face stands on a side of the one before. Most are as thin as a face may be.
  var a = 0, b = 1
  for _ in 0..=rng.below(4) {
    (from, to) = (shape.vertices[a], shape.vertices[b])
    height = if rng.below(3) == 0 {
      length * rng.float() / 4 + 1
    } else {
      2e-6 + 1e-5 * rng.float()
    }

    up = v3(0, 0, 1).cross(to - from).normalize_or_zero()
    shape.vertices.push(from.mix(to, 0.3 + 0.4 * rng.float()) + up * height)
    shape.faces.push([a, b, shape.vertices.size - 1])
    if rng.below(2) == 0 { a = shape.vertices.size - 1 } else { b = shape.vertices.size - 1 }
  }

  expect pieces_of(shape, each(0.005, 0.03)).all(made => made.is_ready())
}

test "a protected area that can't lie flat is cut out whole, and is the only piece that isn't ready" {
  pieces = pieces_of(shapes.dome(12, 4), 0.01, "protect faces 25-48")
  expect pieces.filter(made => not made.is_ready()).map(made => made.part.triangles.size) == [36]
}

test "a ball that's protected all over flips" {
  expect pieces_of(shapes.ball(6, 4), 1, "protect faces 1-24").map(made => made.verdict) == [:flips]
}
