// Shapes and marks for the other tests.
import math { pi, tau }
import random
import ./geometry { V3, v3 }
import ./marks
import ./mesh { Mesh }
import ./model { Model }
import ./patch { Patch, divide }
import ./pattern { Pattern }

// A grid of quadrilaterals, whose vertices and faces are numbered row by row.
pub fn grid(columns: Int, rows: Int, position: fn(Int, Int) -> V3) -> Model {
  var shape = Model {}
  for row in 0..=rows {
    for column in 0..=columns {
      at = shape.vertices.size
      shape.vertices.push(position(column, row))
      if row < rows and column < columns {
        shape.faces.push([at, at + 1, at + columns + 2, at + columns + 1])
      }
    }
  }

  shape
}

// A flat square, with `size` cells of 10 mm each way.
pub fn sheet(size: Int) -> Model { grid(size, size, (x, y) => v3(F64(10 * x), F64(10 * y), 0)) }

// Flat rectangles of these widths and heights, one above another.
pub fn plates(sizes: [(F64, F64)]) -> Model {
  var shape = Model {}
  for i, (width, height) in sizes {
    z = F64(10 * i)
    shape.vertices += [v3(0, 0, z), v3(width, 0, z), v3(width, height, z), v3(0, height, z)]
    shape.faces.push(List.filled_by(4, corner => 4 * i + corner))
  }

  shape
}

// A sheet whose vertices are raised by up to `height`.
pub fn crumpled(size: Int, height: F64, seed: u64) -> Model {
  var rng = random.new(seed)
  grid(size, size, (x, y) => v3(F64(10 * x), F64(10 * y), height * rng.float()))
}

pub fn saddle(size: Int) -> Model {
  grid(size, size, (column, row) => {
    (x, y) = (F64(column) / F64(size) - 0.5, F64(row) / F64(size) - 0.5)
    v3(x, y, 1.5 * (x * x - y * y)) * 100
  })
}

// An open tube, 50 mm in radius and 60 mm tall.
pub fn tube(columns: Int, rows: Int) -> Model {
  grid(columns, rows, (column, row) => around(column, columns, 50, F64(60 * row) / F64(rows)))
}

// An open tube whose radius goes from `bottom` to `top`.
pub fn sleeve(columns: Int, rows: Int, height: F64, bottom: F64, top: F64) -> Model {
  grid(columns, rows, (column, row) => {
    share = F64(row) / F64(rows)
    around(column, columns, bottom + (top - bottom) * share, height * share)
  })
}

// A tube with two rows, whose last face is a flat lid.
pub fn bucket(columns: Int) -> Model {
  var shape = tube(columns, 2)
  shape.faces.push(List.filled_by(columns, column => 2 * (columns + 1) + column))
  shape
}

// Half a ball, 100 mm in radius. Its first row is on the rim.
pub fn dome(columns: Int, rows: Int) -> Model {
  grid(columns, rows, (column, row) => {
    from_top = pi / 2 * F64(rows - row) / F64(rows)
    around(column, columns, 100 * from_top.sin(), 100 * from_top.cos())
  })
}

pub fn ball(columns: Int, rows: Int) -> Model {
  grid(columns, rows, (column, row) => {
    from_top = pi * F64(rows - row) / F64(rows)
    radius = if row == 0 { 0.0 } else { 100 * from_top.sin() }
    around(column, columns, radius, 100 * from_top.cos())
  })
}

pub fn doughnut(columns: Int, rows: Int) -> Model {
  grid(columns, rows, (column, row) => {
    angle = tau * F64(row % rows) / F64(rows)
    around(column, columns, 80 + 30 * angle.cos(), 30 * angle.sin())
  })
}

pub fn scaled(shape: Model, x: F64, y: F64) -> Model {
  Model { ..shape, vertices: shape.vertices.map(vertex => vertex.times(v3(x, y, 1))) }
}

// The shape, turned and moved, in units of `scale` millimeters, as a file with that many decimal
// places would give it.
pub fn placed(shape: Model, seed: u64, scale: F64, places: Int) -> Model {
  var rng = random.new(seed), vertices = copy shape.vertices
  for _ in 0..3 {
    (turn, shift) = (geometry.direction(tau * rng.float()), 1000 * rng.float())
    vertices = vertices.map(at => v3(at.z + shift, at.xy().rotate(turn).x, at.xy().rotate(turn).y))
  }

  Model { ..shape, vertices: vertices.map(at => (at / scale).map(part => part.round_to(places))) }
}

// The same surface, with a face for each triangle.
pub fn in_triangles(shape: Model) -> Model {
  Model { ..shape, faces: Mesh(shape).starts.chunks(3).map(corners => copy corners) }
}

pub fn around(step: Int, steps: Int, radius: F64, height: F64) -> V3 {
  angle = tau * F64(step % steps) / F64(steps)
  v3(radius * angle.cos(), radius * angle.sin(), height)
}

// A row of flat faces that don't touch, each with that many corners on a circle of 10 mm in radius.
// One of fewer than 3 repeats its corners, and so is just a line or a point.
pub fn coins(corner_counts: [Int]) -> Model {
  var shape = Model {}
  for face, count in corner_counts {
    first = shape.vertices.size
    shape.faces.push(List.filled_by(max(count, 3), i => first + i))
    shape.vertices += List.filled_by(
      max(count, 3),
      i => around(i, count, 10, 0) + v3(F64(30 * face), 0, 0),
    )
  }

  shape
}

pub type CornerCount = Int where 1 <= it <= 12

pub type Kind = dome | ball | tube | doughnut | saddle | crumpled(u8)

// Each of the holes takes a face away.
pub fn Kind.model(self, holes: [u8]) -> Model {
  var shape = match self {
    :dome => dome(10, 4)
    :ball => ball(7, 5)
    :tube => tube(7, 3)
    :doughnut => doughnut(7, 5)
    :saddle => saddle(5)
    :crumpled(seed) => crumpled(5, F64(seed % 16), seed)
  }

  for hole in holes {
    if shape.faces.size > 1 { _ = shape.faces.remove(Int(hole) % shape.faces.size) }
  }

  shape
}

pub table Material | limit: F64 {
  paper            | 0.0001
  foam             | 0.03
  spandex          | 0.5
}

// The width of an allowance, in millimeters.
pub table Margin | width: F64 {
  glued          | 0
  narrow         | 1.5
  wide           | 12
}

pub fn to_obj(shape: Model) -> Text {
  var text = ""
  for vertex in shape.vertices { text.add("v {vertex.x} {vertex.y} {vertex.z}\n") }
  for face in shape.faces {
    text.add("f {face.map(vertex => "{vertex + 1}").join(" ")}\n")
  }

  text
}

// A connected shape as one patch.
pub fn uncut(shape: Model) -> Patch {
  surface = Mesh(shape)
  divide(surface, surface.triangles(), _ => false)[0]
}

pub fn pattern_of(shape: Model, marked: Str = "", limit: F64 = 0.03) -> Pattern {
  surface = Mesh(shape)
  Pattern(surface, marks.parse(marked, surface, shape.groups), limit)
}

pub fn accepts(surface: Mesh, marked: Str) -> Bool {
  _ = marks.parse(marked, surface, Map()) catch _ { return false }
  true
}

// The marks that are `given`, and then each drawn line that's accepted along with those before it.
// Many aren't, since they cut nothing or put a seam in a protected area.
pub fn accepted_marks(surface: Mesh, drawn: [Text], given: Str = "") -> Text {
  var marked: Text = given
  for line in drawn {
    if accepts(surface, marked + line) { marked += line }
  }

  marked
}
