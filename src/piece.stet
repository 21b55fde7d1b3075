// A patch that's been laid flat, and the inspection that decides whether it's ready to cut. The
// inspection takes nothing on trust from the solver, and measures the corners that are printed.
import ./exact { Point, Triangle, find_overlap, none_overlap }
import ./geometry { V2, V3 }
import ./mesh { next_side }
import ./patch { Patch }

// The numbers are the patch's own triangles.
pub type Verdict = ready | flips | overlaps(Int, Int) | stretches

pub type Piece {
  pub readonly part: Patch,
  pub readonly flat: List<Triangle>,
  pub readonly limit: F64,
  pub readonly verdict: Verdict,
}
  claim holds_together(@part, @flat)
  claim (@verdict is :ready) == is_sound(@part, @flat, @limit)

// Each of the patch's triangles is on paper, and is joined there to each uncut neighbor.
pub spec fn holds_together(part: Patch, flat: [Triangle]) -> Bool {
  flat.size == part.triangles.size and every side, mate in part.across {
    if mate is some(other) {
      corner(flat, side) == corner(flat, next_side(other))
        and corner(flat, other) == corner(flat, next_side(side))
    }
  }
}

pub spec fn is_sound(part: Patch, flat: [Triangle], limit: F64) -> Bool {
  holds_together(part, flat)
    and flat.all(triangle => triangle.is_face_up())
    and none_overlap(flat)
    and every i in 0..flat.size { strain(part.corners(i, part.points), flat[i]) <= limit }
}

// `positions` has an item for each of the patch's points.
pub fn Piece.new(take part: Patch, positions: [V2], limit: F64) -> Piece {
  points = positions.map(position => Point.nearest(position))
  flat = List.filled_by(part.triangles.size, triangle => {
    [a, b, c] = part.corners(triangle, points)
    Triangle { a, b, c }
  })

  verdict = inspect(part, flat, limit)
  Piece { part, flat, limit, verdict }
}

fn inspect(part: Patch, flat: [Triangle], limit: F64) -> Verdict {
  proved require holds_together(part, flat)

  claim (result is :ready) == is_sound(part, flat, limit)

  if not flat.all(triangle => triangle.is_face_up()) { return :flips }
  if find_overlap(flat) is some((first, second)) { return :overlaps(first, second) }
  for i, triangle in flat {
    // A strain that isn't a number fails this test too.
    if not (strain(part.corners(i, part.points), triangle) <= limit) { return :stretches }
  }

  :ready
}

// The largest share by which a line on the flat triangle grows or shrinks as it takes its shape.
pub fn strain(shape: [V3; 3], flat: Triangle) -> F64 {
  (to_b, to_c) = (flat.b.in_mm() - flat.a.in_mm(), flat.c.in_mm() - flat.a.in_mm())
  (shaped_b, shaped_c) = (shape[1] - shape[0], shape[2] - shape[0])

  // These are where a step along each of the paper's axes ends up.
  x = (shaped_b * to_c.y - shaped_c * to_b.y) / to_b.cross(to_c)
  y = (shaped_c * to_b.x - shaped_b * to_c.x) / to_b.cross(to_c)
  longest = ((x.dot(x) + y.dot(y) + (x.dot(x) - y.dot(y)).hypot(2 * x.dot(y))) / 2).sqrt()
  shortest = x.cross(y).length() / longest
  max(longest - 1, 1 - shortest)
}

pub fn Piece.is_ready(self) -> Bool { @verdict is :ready }

pub fn Piece.strains(self) -> List<F64> {
  List.filled_by(@flat.size, i => strain(@part.corners(i, @part.points), @flat[i]))
}

pub fn Piece.worst_strain(self) -> F64 {
  @strains().max_by(value => value) else panic("a piece has a triangle")
}

pub fn Piece.worst_place(self) -> V3 {
  @part.center(@strains().find_max_by(value => value) else panic("a piece has a triangle"))
}

// Where one of the patch's sides starts on paper.
pub fn Piece.start(self, side: Int) -> V2 { corner(@flat, side).in_mm() }

// The points on paper of an unbroken run of sides.
pub fn Piece.line_along(self, sides: [Int]) -> List<V2> {
  [@start(sides[0])] + sides.map(side => @start(next_side(side)))
}

fn corner(flat: [Triangle], side: Int) -> Point {
  triangle = flat[side / 3]
  [triangle.a, triangle.b, triangle.c][side % 3]
}
