import ./drawing { note }

// A rectangle that's to be cut, at some angle in radians.
pub fn plate(width: F64, height: F64, angle: F64 = 0) -> Figure {
  corners = turned([v2(0, 0), v2(width, 0), v2(width, height), v2(0, height)], direction(angle))
  caption = Label { text: "A: ready", at: V2.zero(), height: 2.8, is_centered: false }
  Figure { shapes: [:ring(:cut, corners)], cover: [corners], outermost: corners, caption }
}

test "a figure's lines turn, and its labels move with them" {
  shapes: List<Shape> = [:line(:seam, [v2(1, 0), v2(2, 3)]), note("7", v2(4, 5))]
  expect Figure { ..plate(10, 10), shapes }.turned(v2(0, 1)).shapes
    == [:line(:seam, [v2(0, 1), v2(-3, 2)]), note("7", v2(-5, 4))]
}

type Length = Int where 50 <= it <= 20_000

test "however long a piece is, some pose needs under 20 mm to spare" (length: Length, angle: u8) {
  strap = Figure { ..plate(F64(length), 30, F64(angle)), overhang: each(0.0, 6.8) }
  expect strap.poses().any(pose => pose.span.x < F64(length) + 20 and pose.span.y < 30 + 20)
}
