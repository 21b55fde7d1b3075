import math { tau }
import random
import ./geometry { v2, v3 }
import ./shapes

// The verdict on a sheet that's laid out in some way, for a material that gives 10%.
fn verdict_on(place: fn(V3) -> V2) -> Verdict {
  part = shapes.uncut(shapes.sheet(2))
  Piece(part, part.points.map(place), 0.1).verdict
}

expect verdict_on(p => v2(p.x, p.y)) is :ready
expect verdict_on(p => v2(p.y, p.x)) is :flips
expect verdict_on(p => v2(p.x, 0)) is :flips
expect verdict_on(p => v2(p.x / 1.099, p.y / 0.901)) is :ready
expect verdict_on(p => v2(p.x / 1.101, p.y)) is :stretches
expect verdict_on(p => v2(p.x, p.y / 0.899)) is :stretches

test "a ramp that goes round more than once overlaps itself, though it barely stretches" {
  steps = each(11, 13)
  part = shapes.uncut(shapes.grid(1, steps, (column, row) => {
    (angle, radius) = (tau * F64(row) / 12, F64(50 + 10 * column))
    v3(radius * angle.cos(), radius * angle.sin(), angle)
  }))

  verdict = Piece(part, part.points.map(point => point.xy()), 0.1).verdict
  expect if steps > 12 { verdict is :overlaps(_, _) } else { verdict is :ready }
}

test "strain is the worst that a ruler finds in any direction" (seed: u64) {
  var rng = random.new(seed)
  (b, c) = (v2(1 + rng.float(), rng.float() / 2), v2(rng.float() / 2, 1 + rng.float()))
  shape = [V3.zero(), v3(1, rng.float(), rng.float()), v3(-rng.float(), 1, rng.float())]
  var worst = 0.0
  for step in 0..2000 {
    angle = tau * F64(step) / 4000
    (s, t) = (angle.cos(), angle.sin())
    worst =
      max(worst, ((shape[1] * s + shape[2] * t).length() / (b * s + c * t).length() - 1).abs())
  }

  flat = Triangle { a: Point.nearest(V2.zero()), b: Point.nearest(b), c: Point.nearest(c) }
  expect strain(shape, flat).is_near(worst, 1e-5)
}
