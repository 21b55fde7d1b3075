// A small grid makes triangles that touch, share corners and line up.
type Small = Int where 0 <= it <= 4
data Sample { a: (Small, Small), b: (Small, Small), c: (Small, Small) }

fn at(x: Int, y: Int) -> Point { Point { x: 60 * x, y: 60 * y } }

fn Sample.triangle(self) -> Triangle {
  (a, b, c) = (at(@a.0, @a.1), at(@b.0, @b.1), at(@c.0, @c.1))
  if (Triangle { a, b, c }).is_face_up() {
    Triangle { a, b, c }
  } else {
    Triangle { a, b: c, c: b }
  }
}

fn has_inside(triangle: Triangle, x: Int, y: Int) -> Bool {
  sides = [(triangle.a, triangle.b), (triangle.b, triangle.c), (triangle.c, triangle.a)]
  sides.all(((p, q)) => (p.x - x) * (q.y - y) > (p.y - y) * (q.x - x))
}

test "an overlap is found just when some spot is covered twice" (samples: [Sample; 3]) {
  triangles = samples.map(sample => sample.triangle()).filter(triangle => triangle.is_face_up())
  var is_covered_twice = false
  for x in 0..240 {
    for y in 0..240 {
      if triangles.count(triangle => has_inside(triangle, x, y)) > 1 { is_covered_twice = true }
    }
  }

  expect (find_overlap(triangles) is not none) == is_covered_twice
}

test "touching isn't overlapping, but one picometer more is" {
  lower = Triangle { a: at(0, 0), b: at(1, 0), c: at(0, 1) }
  upper = Triangle { a: at(1, 0), b: at(1, 1), c: at(0, 1) }
  expect find_overlap([lower, upper]) is none
  expect find_overlap([lower, Triangle { ..upper, c: Point { x: 0, y: 59 } }]) == (0, 1)
}

test "a triangle that's wholly inside another overlaps it" {
  outer = Triangle { a: at(0, 0), b: at(9, 0), c: at(0, 9) }
  expect find_overlap([Triangle { a: at(1, 1), b: at(2, 1), c: at(1, 2) }, outer]) == (1, 0)
}
