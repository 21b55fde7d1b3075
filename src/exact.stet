// Flips and overlaps of flat triangles, decided in whole numbers so that rounding can't hide one.
import ./geometry { V2, v2 }

part exact_proofs

const picometers_per_mm = 1e9

// In picometers, which reach 1,000 km.
pub type Coordinate = Int where -1_000_000_000_000_000_000 <= it <= 1_000_000_000_000_000_000

pub data Point { x: Coordinate, y: Coordinate }
pub data Triangle { a: Point, b: Point, c: Point }

pub fn Point.nearest(position: V2) -> Point { Point { x: snap(position.x), y: snap(position.y) } }

fn snap(mm: F64) -> Coordinate {
  (mm * picometers_per_mm).round().to_int() else panic("a flat piece is about its model's size")
}

pub fn Point.in_mm(self) -> V2 { v2(F64(@x), F64(@y)) / picometers_per_mm }

// Positive if `point` is to the left of the line from `from` to `to`.
fn leftness(from: Point, to: Point, point: Point) -> i128 {
  i128(to.x - from.x) * (point.y - from.y) - i128(to.y - from.y) * (point.x - from.x)
}

pub fn Triangle.is_face_up(self) -> Bool {
  // The shoelace formula gives it a positive area.
  claim result == (@a.x * (@b.y - @c.y) + @b.x * (@c.y - @a.y) + @c.x * (@a.y - @b.y) > 0)

  leftness(@a, @b, @c) > 0
}

// Whether the point is strictly inside.
pub spec fn covers(triangle: Triangle, point: Point) -> Bool {
  leftness(triangle.a, triangle.b, point) > 0
    and leftness(triangle.b, triangle.c, point) > 0
    and leftness(triangle.c, triangle.a, point) > 0
}

// Whether a line parts two face-up triangles: an upright one, a level one, or one of their sides.
pub spec fn are_apart(first: Triangle, second: Triangle) -> Bool {
  first.bounds().is_clear_of(second.bounds()) or first.shuts_out(second) or second.shuts_out(first)
}

data Bounds { left: Int, right: Int, bottom: Int, top: Int }

fn Triangle.bounds(self) -> Bounds {
  Bounds {
    left: min(@a.x, min(@b.x, @c.x)),
    right: max(@a.x, max(@b.x, @c.x)),
    bottom: min(@a.y, min(@b.y, @c.y)),
    top: max(@a.y, max(@b.y, @c.y)),
  }
}

fn Bounds.is_clear_of(self, other: Bounds) -> Bool {
  @top <= other.bottom or other.top <= @bottom or @right <= other.left or other.right <= @left
}

fn Triangle.shuts_out(self, other: Triangle) -> Bool {
  other.is_right_of(@a, @b) or other.is_right_of(@b, @c) or other.is_right_of(@c, @a)
}

fn Triangle.is_right_of(self, from: Point, to: Point) -> Bool {
  leftness(from, to, @a) <= 0 and leftness(from, to, @b) <= 0 and leftness(from, to, @c) <= 0
}

// Returns the positions of two triangles that overlap, if any do. It sweeps from left to right,
// and so compares only those that are near each other.
pub fn find_overlap(triangles: [Triangle]) -> (Int, Int)? {
  claim if result is some((i, j)) { i != j and not are_apart(triangles[i], triangles[j]) }
  claim if result is none { none_overlap(triangles) }

  bounds = triangles.map(triangle => triangle.bounds())
  order = by_left_edge(bounds)
  for at, i in order {
    invariant every p in 0..at {
      every q in p + 1..order.size { are_apart(triangles[order[p]], triangles[order[q]]) }
    }

    for later in at + 1..order.size {
      invariant every q in at + 1..later { are_apart(triangles[i], triangles[order[q]]) }

      j = order[later]
      if bounds[j].left >= bounds[i].right { break }
      if bounds[i].is_clear_of(bounds[j]) { continue }
      if not triangles[i].shuts_out(triangles[j]) and not triangles[j].shuts_out(triangles[i]) {
        return (i, j)
      }
    }
  }

  prove every i in 0..triangles.size {
    every j in 0..i { are_apart(triangles[i], triangles[j]) }
  } by {
    were_compared(triangles, order, i, j)
  }

  none
}

pub spec fn none_overlap(triangles: [Triangle]) -> Bool {
  every i in 0..triangles.size {
    every j in 0..i { are_apart(triangles[i], triangles[j]) }
  }
}

fn by_left_edge(bounds: [Bounds]) -> List<Int> {
  claim every i in result { 0 <= i < bounds.size }
  claim every i in 0..bounds.size { result.has(i) }
  claim every q in 0..result.size {
    every p in 0..q {
      result[p] != result[q] and bounds[result[p]].left <= bounds[result[q]].left
    }
  }

  List.filled_by(bounds.size, i => i).sorted_by(i => bounds[i].left)
}
