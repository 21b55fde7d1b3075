import ./drawing { note }
import ./geometry { v2 }

test "a unit is a millimeter, and the picture isn't mirrored" {
  file = render(Drawing {
    span: v2(30, 20),
    shapes: [:ring(:cut, [v2(0, 0), v2(30, 0), v2(0, 15)]), note("a < b", v2(1, 1))],
  })

  expect file.contains(`width="30.000mm" height="20.000mm"`)
  expect file.contains(`viewBox="0 0 30.000 20.000"`)
  expect file.contains("M0.000 20.000L30.000 20.000L0.000 5.000Z")
  expect file.contains(">a &lt; b</text>")
}
