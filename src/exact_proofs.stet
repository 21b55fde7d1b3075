// Why the sweep misses no pair, and why triangles that are apart don't overlap.
part of exact

proof fn were_compared(triangles: [Triangle], order: [Int], i: Int, j: Int) {
  require every k in order { 0 <= k < triangles.size }
  require every p in 0..order.size {
    every q in p + 1..order.size { are_apart(triangles[order[p]], triangles[order[q]]) }
  }

  require i != j, order.has(i), order.has(j)

  claim are_apart(triangles[i], triangles[j])

  if order.find(i) is some(p) and order.find(j) is some(q) {
    // The sweep met the pair in one order or the other.
    if q < p { prove are_apart(triangles[order[q]], triangles[order[p]]) }
  }
}

// This is what being apart is for: no spot of the material is needed twice.
pub proof fn apart_triangles_share_no_point(first: Triangle, second: Triangle, point: Point) {
  require are_apart(first, second)

  claim not (covers(first, point) and covers(second, point))

  if covers(first, point) and covers(second, point) {
    is_within_bounds(first, point)
    is_not_shut_out(first, second, point)
    is_not_shut_out(second, first, point)
  }
}

// A point inside is a weighted mean of the corners, so some corner lies beyond it in any direction.
proof fn has_corner_beyond(triangle: Triangle, point: Point, dx: Int, dy: Int) {
  require covers(triangle, point), dx != 0 or dy != 0

  claim lead(triangle.a, point, dx, dy) > 0
    or lead(triangle.b, point, dx, dy) > 0
    or lead(triangle.c, point, dx, dy) > 0

  prove leftness(triangle.b, triangle.c, point) * lead(triangle.a, point, dx, dy)
      + leftness(triangle.c, triangle.a, point) * lead(triangle.b, point, dx, dy)
      + leftness(triangle.a, triangle.b, point) * lead(triangle.c, point, dx, dy)
    == 0
  prove leftness(triangle.a, triangle.b, point) * dx
    == lead(triangle.a, point, dx, dy) * (triangle.b.y - point.y)
      - lead(triangle.b, point, dx, dy) * (triangle.a.y - point.y)
  prove leftness(triangle.a, triangle.b, point) * dy
    == lead(triangle.b, point, dx, dy) * (triangle.a.x - point.x)
      - lead(triangle.a, point, dx, dy) * (triangle.b.x - point.x)
}

spec fn lead(corner: Point, point: Point, dx: Int, dy: Int) -> Int {
  dx * (corner.x - point.x) + dy * (corner.y - point.y)
}

proof fn is_within_bounds(triangle: Triangle, point: Point) {
  require covers(triangle, point)

  claim triangle.bounds().left < point.x < triangle.bounds().right
  claim triangle.bounds().bottom < point.y < triangle.bounds().top
}

proof fn is_not_shut_out(first: Triangle, second: Triangle, point: Point) {
  require covers(first, point), covers(second, point)

  claim not first.shuts_out(second)

  is_not_right_of(second, first.a, first.b, point)
  is_not_right_of(second, first.b, first.c, point)
  is_not_right_of(second, first.c, first.a, point)
}

proof fn is_not_right_of(triangle: Triangle, from: Point, to: Point, point: Point) {
  require covers(triangle, point), leftness(from, to, point) > 0

  claim not triangle.is_right_of(from, to)

  has_corner_beyond(triangle, point, from.y - to.y, to.x - from.x)
}
