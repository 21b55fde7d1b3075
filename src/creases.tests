import ./geometry { v3 }
import ./marks
import ./model { Model }
import ./shapes

// The numbers of the vertices at the ends of each edge.
fn ends_of(surface: Mesh, edges: [Int]) -> List<(Int, Int)> {
  edges
    .map(edge => (surface.starts[edge] + 1, surface.end(edge) + 1))
    .map(((a, b)) => (min(a, b), max(a, b)))
    .sorted()
}

fn creases_of(shape: Model, degrees: F64) -> List<(Int, Int)> {
  surface = Mesh(shape)
  ends_of(surface, find(surface, degrees))
}

// Two flat faces that meet between vertices 2 and 5. The second is raised by that many degrees.
fn hinge(degrees: F64) -> Model {
  angle = degrees.to_radians()
  ends = [v3(-60, 0, 0), v3(0, 0, 0), v3(angle.cos(), 0, angle.sin()) * 30]
  shapes.grid(2, 1, (x, y) => ends[x] + v3(0, F64(40 * y), 0))
}

test "a ridge or a valley is a crease if it falls short by under 0.001 degrees" {
  (degrees, way) = (each(1.0, 37.5, 90.0, 135.0, 180.0), each(1.0, -1.0))
  expect creases_of(hinge(way * (degrees - each(0.0, 0.00099))), degrees) == [(2, 5)]
  expect creases_of(hinge(way * (degrees - each(0.001, 0.00101, 0.5))), degrees) == []
}

test "a sharper bend is a crease too, but the rim never is" {
  expect creases_of(hinge(each(2.0, 90.0, 180.0)), 1) == [(2, 5)]
}

test "a face that's wound the wrong way neither makes a crease nor hides one" {
  var shape = hinge(each(0.0, 30.0, 150.0))
  wanted = [1.0, 90.0].map(degrees => creases_of(shape, degrees))
  shape.faces[each(0, 1)].reverse()
  expect [1.0, 90.0].map(degrees => creases_of(shape, degrees)) == wanted
}

test "a crease that fades out is found as far as it's sharp enough" {
  // The ridge runs through vertices 2, 5, 8 and 11. Its edges bend by about 103, 90 and 53 degrees.
  heights = [50.0, 40, 20, 0]
  roof = shapes.grid(2, 3, (x, y) => {
    v3(F64(40 * x), F64(200 * y), if x == 1 { heights[y] } else { 0 })
  })

  expect creases_of(roof, 110) == []
  expect creases_of(roof, 95) == [(2, 5)]
  expect creases_of(roof, 60) == [(2, 5), (5, 8)]
}

test "creases join her seams, and stop at an area that she protected" {
  // The fold runs through vertices 2, 5, 8 and 11.
  ends = [v3(-10, 0, 0), v3(0, 0, 0), v3(0, 0, 10)]
  surface = Mesh(shapes.grid(2, 3, (x, y) => ends[x] + v3(0, F64(10 * y), 0)))
  (text, wanted) = each(
    ("", [(2, 5), (5, 8), (8, 11)][..]),
    ("seam 4 5 2", [(2, 5), (4, 5), (5, 8), (8, 11)][..]),
    ("protect faces 3 4", [(2, 5), (8, 11)][..]),
    ("protect faces 3", [(2, 5), (5, 8), (8, 11)][..]),
  )
  var marked = marks.parse(text, surface, Map())
  mark(edit marked, find(surface, 45))
  cut = List.filled_by(surface.starts.size, edge => edge).filter(edge => marked.is_cut(edge))
  expect ends_of(surface, cut) == wanted
}
