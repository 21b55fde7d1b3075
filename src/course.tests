import math { pi }
import random
import ./cuts
import ./geometry { distance_to_segment, distance_to_triangle, v3 }
import ./marks
import ./model { BadInput, Model }
import ./shapes

// The edges that a seam between two vertices cuts, each as the places of its two ends in a chart
// that has one for each vertex.
fn cut_lines(shape: Model, from: Int, to: Int, chart: [V3]) -> List<(V3, V3)> {
  surface = Mesh(shape)
  marked = marks.parse("seam {from + 1} {to + 1}", surface, Map())
  cuts.cut_edges(surface, marked)
    .map(edge => (chart[surface.starts[edge]], chart[surface.end(edge)]))
}

// A vertex can be just one square away, which rounding makes a hair more.
fn keeps_within_a_square(lines: [(V3, V3)], from: V3, to: V3) -> Bool {
  lines.all(((a, b)) => [a, b].all(at => distance_to_segment(at, from, to) <= 1 + 1e-12))
}

// Where a cut stops.
fn loose_ends(lines: [(V3, V3)]) -> List<V3> {
  ends = lines.flat_map(((a, b)) => [a, b])
  ends.filter(end => ends.count(other => other == end) == 1)
}

// How a plate of squares lies. A rolled one goes most of the way round.
type Pose = upright | tilted | rolled

fn Pose.plate(self, columns: Int, rows: Int, seed: u64) -> Model {
  var rng = random.new(seed)
  radius = 10 / (pi / F64(columns + 1)).sin()
  var shape = shapes.grid(columns, rows, (x, y) => {
    if self is :rolled {
      shapes.around(x, columns + 1, radius, F64(20 * y))
    } else {
      v3(F64(20 * x), F64(20 * y), 0)
    }
  })

  // The squares' diagonals run one way, the other way or both.
  leaning = rng.below(3)
  shape.faces = shape.faces.flat_map(face => {
    turn = if leaning == 2 { rng.below(2) } else { leaning }
    [[0, 1, 2], [0, 2, 3]].map(corners => corners.map(i => face[(i + turn) % 4]))
  })

  if self is :upright { shape } else { shapes.placed(shape, seed, 1, 6) }
}

test "on a plate of squares, a seam takes a short way within one square of the straight line" (
  pose: Pose,
  seed: u64,
) {
  var rng = random.new(seed)
  (columns, rows) = (3 + rng.below(20), 3 + rng.below(8))
  shape = pose.plate(columns, rows, seed)
  chart = shapes.grid(columns, rows, (x, y) => v3(F64(x), F64(y), 0)).vertices
  for _ in 0..8 {
    [from, to] = [0, 1].map(_ => {
      x = [0, 1, columns, rng.below(columns)][rng.below(4)]
      x + (columns + 1) * [0, 1, rows, rng.below(rows)][rng.below(4)]
    }) else panic("there are two")

    (a, b) = (chart[from], chart[to])
    middle = a.mix(b, 0.5)
    if from == to or [0, F64(columns)].has(middle.x) or [0, F64(rows)].has(middle.y) {
      expect cut_lines(shape, from, to, chart) fails BadInput {
        message: "line 1: this seam cuts nothing",
      }

      continue
    }

    lines = cut_lines(shape, from, to, chart)
    expect keeps_within_a_square(lines, a, b)
    expect lines.sum(((p, q)) => (q - p).length()) <= (b - a).abs().x + (b - a).abs().y

    // Only the rim leads to a corner of the plate that has just one triangle.
    ends = loose_ends(lines)
    expect ends.size == 2
    for point in [from, to] {
      gap = if shape.faces.count(face => face.has(point)) == 1 { 1.0 } else { 0.0 }
      expect ends.any(end => (end - chart[point]).length() == gap)
    }
  }
}

test "on a ball, a seam keeps within an edge's length of the great circle" (seed: u64) {
  var rng = random.new(seed)
  shape = shapes.ball(32, 16)
  surface = Mesh(shape)
  (from, to) = (rng.below(shape.vertices.size), rng.below(shape.vertices.size))
  (a, b) = (shape.vertices[from], shape.vertices[to])
  if a == b or a.dot(b) < 0 { return }

  // The longest edge is 27.6 mm.
  (lines, pole) = (cut_lines(shape, from, to, surface.vertices), a.cross(b).normalize_or_zero())
  expect lines.all(((p, q)) => max(p.dot(pole).abs(), q.dot(pole).abs()) <= 27.6)
  expect loose_ends(lines) is [p, q] and [(p, q), (q, p)].has((a, b))
}

test "a seam over a dome's crown keeps to its row of edges" {
  (columns, row) = (each(8, 16, 48), each(1, 3, 8))
  dome = shapes.dome(columns, 10)
  from = row * (columns + 1)
  lines = cut_lines(dome, from, from + columns / 2, dome.vertices)
  expect lines.size == 2 * (10 - row) and lines.all(((a, b)) => a.y.abs() + b.y.abs() < 1e-9)
}

test "a seam along a curved rim is refused, though the direct way shaves it" {
  shape = each(shapes.dome(16, 6), shapes.tube(16, 6), shapes.sleeve(16, 3, 300, 50, 30))
  expect cut_lines(shape, 0, each(1, 2, 5), shape.vertices) fails BadInput {
    message: "line 1: this seam cuts nothing",
  }
}

test "on a dome, nothing is cut between the foot of a hole and its top" {
  (width, height) = (each(2..8), each(2..5))
  var dome = shapes.dome(32, 12)
  for row in reverse 1..=height { dome.faces.remove_range(32 * row + 2, 32 * row + 2 + width) }
  foot = 33 + 2 + each(1..width)
  expect cut_lines(dome, foot, foot + 33 * height, dome.vertices) fails BadInput {
    message: "line 1: this seam cuts nothing",
  }
}

test "a seam crosses a strip of one row just once" {
  strip = shapes.grid(9, 1, (x, y) => v3(F64(10 * x), F64(10 * y), 0))
  expect cut_lines(strip, each(0, 1), each(18, 19), strip.vertices).size == 1
}

test "a seam that runs along a hole's side cuts nothing there" {
  var plate = shapes.sheet(6)
  for face in [15, 14] { _ = plate.faces.remove(face) }
  lines = cut_lines(plate, each(14, 16), 20, plate.vertices)
  expect lines.all(((a, b)) => a.y == 20 and b.y == 20 and not (20 < a.mix(b, 0.5).x < 40))
}

test "on a plate with holes and notches, a seam still keeps to the straight line" (seed: u64) {
  var rng = random.new(seed), plate = each(Pose.upright, :tilted).plate(14, 14, seed)
  chart = shapes.grid(14, 14, (x, y) => v3(F64(x), F64(y), 0)).vertices

  // The first row and column stay, and so do the seventh, so it holds together.
  for (left, bottom) in [(1, 1), (8, 1), (1, 8), (8, 8)] {
    low = v3(F64(left + rng.below(3)), F64(bottom + rng.below(3)), 0)
    high = v3(F64(left + 6 - rng.below(3)), F64(bottom + 6 - rng.below(3)), 0)
    plate.faces.retain(
      face => face.any(vertex => chart[vertex].max(low).min(high) != chart[vertex])
    )
  }

  surface = Mesh(plate)
  rim = surface.rim().map(side => (chart[surface.starts[side]], chart[surface.end(side)]))
  for _ in 0..8 {
    (from, to) = (
      surface.starts[rng.below(surface.starts.size)],
      surface.starts[rng.below(surface.starts.size)],
    )
    if from == to { continue }
    lines = cut_lines(plate, from, to, chart) catch _ { List<(V3, V3)>() }
    (a, b) = (chart[from], chart[to])
    expect keeps_within_a_square(lines, a, b)
    expect loose_ends(lines).all(end => end == a or end == b or rim.any(side => side.0 == end))

    // Wherever the line is on the plate, a cut or the rim is near it.
    for step in 0..=20 {
      at = a.mix(b, F64(step) / 20)
      is_on_plate = plate.faces.any(face => {
        distance_to_triangle(at, [chart[face[0]], chart[face[1]], chart[face[2]]]) == 0
      })

      if is_on_plate {
        expect (lines + rim).any(((p, q)) => distance_to_segment(at, p, q) <= 1)
      }
    }
  }
}
