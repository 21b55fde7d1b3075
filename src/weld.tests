import random
import ./geometry { v3 }
import ./mesh { Mesh }
import ./model { Model }

// A position in tenths of a micrometer, so that distances are exact.
type Spot = [Int; 3]

fn is_one_step(a: Spot, b: Spot) -> Bool {
  [0, 1, 2].sum(axis => (a[axis] - b[axis]).pow(2)) <= 10 * 10
}

// For each spot, the first one that a chain of steps leads to.
fn firsts_of(spots: [Spot]) -> List<Int> {
  var firsts = List.filled_by(spots.size, i => i)
  for _ in spots {
    for i, a in spots {
      for j, b in spots {
        if is_one_step(a, b) { firsts[i] = min(firsts[i], firsts[j]) }
      }
    }
  }

  firsts
}

test "corners are one just if steps of at most 0.001 mm link them, anywhere and in any unit" (
  seed: u64,
) {
  var rng = random.new(seed), spots = List<Spot>()
  (scale, reach) = (each(1.0, 10.0, 25.4, 1000.0), each(1000, 100_000_000))
  spots.push([rng.below(reach), -rng.below(reach), rng.below(reach)])
  steps = [[10, 0, 0], [0, -6, 8], [0, 0, 10], [6, 0, 0], [0, 11, 0], [10, 1, 0], [-6, 6, 6]]
  for _ in 0..6 {
    (from, step) = (spots[rng.below(spots.size)], steps[rng.below(steps.size)])
    spots.push([from[0] + step[0], from[1] + step[1], from[2] + step[2]])
  }

  // Each spot is the tip of a loose triangle. A face that's just a line doesn't close its edges.
  rng.shuffle(edit spots)
  var shape = Model {
    vertices: spots.map(([x, y, z]) => v3(F64(x), F64(y), F64(z)) / (10_000 * scale)),
  }

  has_lines = each(false, true)
  for tip in 0..spots.size {
    (at, next) = (shape.vertices[tip], shape.vertices.size)
    shape.vertices += [at + v3(9, 0, F64(tip)) / scale, at + v3(0, 9, F64(tip)) / scale]
    shape.faces.push([tip, next, next + 1])
    if has_lines { shape.faces += [[tip, next, next], [tip, tip, next + 1]] }
  }

  expect Mesh(shape, scale).welded[..spots.size] == firsts_of(spots)
}
