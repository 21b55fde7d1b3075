import ./mesh { Mesh }
import ./model { BadInput }
import ./obj

// How many triangles the model has, and how many edges join two faces.
fn joins_of(text: Str, scale: F64 = 1) -> (Int, Int) {
  surface = Mesh(obj.parse(text), scale)
  joined = surface.sides().count(side => {
    surface.across[side] is some(other) and surface.faces[side / 3] < surface.faces[other / 3]
  })

  (surface.triangle_count(), joined)
}

// Two bricks, one above the other and `shift` to the right. The first's top is where y is 0.1.
fn bricks(shift: F64, bottom: Str) -> Text {
  """
    v 0 0 0\nv 1 0 0\nv 1 0.1 0\nv 0 0.1 0\nf 1 2 3 4
    v {shift} {bottom} 0\nv {shift + 1} {bottom} 0\nv {shift + 1} 1 0\nv {shift} 1 0\nf 5 6 7 8
    """
}

test "edges that overlap in part are joined there, across at most 0.001 mm in any unit" {
  (scale, near, far) = each(
    (1.0, "0.101", "0.1010001"),
    (10.0, "0.1001", "0.100101"),
    (1000.0, "0.100001", "0.100002"),
  )
  shift = each(0.5, -0.99)
  expect joins_of(bricks(shift, each("0.1", near)), scale) == (6, 1)
  expect joins_of(bricks(shift, far), scale) == (4, 0)
}

test "a tip that touches an edge stays apart, however near that is to a corner" {
  tip = "v {each(50.0, 0.0012)} 0 0\nv -30 -20 0\nv 30 -20 0\nf 4 5 6"
  expect joins_of("v 0 0 0\nv 100 0 0\nv 0 100 0\nf 1 2 3\n{tip}") == (2, 0)
}

test "the two sides of a spike aren't joined to each other" {
  expect joins_of("v 0 0 0\nv 90 0 0\nv 30 0.0001 0\nv 60 0.0002 0\nf 1 2 3\nf 3 2 4") == (2, 1)
}

test "three faces that meet along an edge are refused, though one meets it at a T" {
  fin = "v 0.2 0.1 0\nv 0.8 0.1 0\nv 0.5 0.1 1\nf 9 10 11"
  expect joins_of("{bricks(0.1, "0.1")}\n{fin}") fails BadInput {
    message: "more than two faces meet between vertices 9 and 10",
  }
}
