import ./geometry { v3 }
import ./shapes

// Ten cells by two. Triangles 0 and 19 are at its two ends.
fn strip() -> Patch {
  shapes.uncut(shapes.grid(10, 2, (x, y) => v3(F64(x), F64(y), 0)))
}

fn protect_between(part: Patch, left: F64, right: F64) -> List<Bool> {
  part.triangles.map(triangle => part.corners(triangle, part.points).all(p => left <= p.x <= right))
}

test "a strip is halved straight across, near its middle" {
  part = strip()
  cut = in_half(part, List.filled(40, false)) else panic("nothing is protected")
  expect cut.map(side => part.length(side)) == [1, 1]
  expect cut.all(side => 3 <= part.points[part.starts[side]].x <= 7)
}

test "a cut goes round a protected area, or isn't made" {
  part = strip()
  cut = between(part, protect_between(part, 1, 9), 0, 19) else panic("the ends are free")
  expect cut.all(side => not (1 < part.points[part.starts[side]].x < 9))
  expect between(part, protect_between(part, 0, 10), 0, 19) is none
}
