import ./model { Model }
import ./shapes

fn outline_sizes(shape: Model) -> List<Int> {
  shapes.uncut(shape).outlines().map(sides => sides.size)
}

expect outline_sizes(shapes.sheet(3)) == [12]
expect outline_sizes(shapes.tube(7, 2)) == [7, 7]
expect outline_sizes(shapes.ball(6, 4)) == []

test "any cuts give patches that share out the triangles and keep their shape" (edges: List<u8>) {
  surface = Mesh(shapes.doughnut(4, 3))
  cut = Set.of(edges.map(edge => surface.edge(Int(edge) % 72)))
  patches = divide(surface, surface.triangles(), edge => cut.has(edge))
  expect patches.flat_map(part => part.triangles).sorted() == surface.triangles()
  expect patches.sum(part => part.outlines().sum(sides => sides.size)) == 2 * cut.size
  for part in patches {
    expect part.spread([0]).size == part.triangles.size
    for index, triangle in part.triangles {
      expect part.corners(index, part.points) == surface.corners(triangle)
    }

    for sides in part.outlines() {
      for i, side in sides {
        expect part.end(side) == part.starts[sides[(i + 1) % sides.size]]
      }
    }
  }
}
