import random
import ./geometry { v3 }
import ./shapes

test "a bent sheet unrolls with every length unchanged" {
  part = shapes.uncut(shapes.grid(9, 4, (column, row) => {
    angle = F64(column) / 2
    v3(angle.cos(), angle.sin(), 2) * F64(20 + 5 * row)
  }))

  flat = flatten(part, Membrane(part, 0.03))
  for side, start in part.starts {
    expect (flat[part.end(side)] - flat[start]).length().is_near(part.length(side), 1e-9)
  }
}

test "a sheet that's stretched one way has the energy that the formula gives" {
  part = shapes.uncut(shapes.sheet(1))
  load = Membrane(part, 0.1).load(part.points.map(point => v2(1.2 * point.x, point.y)))
  expect load.energy.is_near(100 * (0.04 + 100 * 0.11 * 0.11) / 2, 1e-9)
}

test "the gradient is the energy's slope" (seed: u64) {
  var rng = random.new(seed)
  part = shapes.uncut(shapes.crumpled(2, 5, seed))
  membrane = Membrane(part, 0.2)
  flat = part.points.map(point => point.xy() + v2(rng.float(), rng.float()))
  nudge = flat.map(_ => v2(rng.float(), rng.float()))
  rise =
    membrane.load(plus(flat, 1e-5, nudge)).energy - membrane.load(plus(flat, -1e-5, nudge)).energy
  expect (rise / 2e-5).is_near(dot(membrane.load(flat).gradient, nudge), 1e-5)
}

test "moving a point of a flattened patch saves next to no energy" {
  part = shapes.uncut(each(shapes.dome(12, 4), shapes.saddle(5)))
  membrane = Membrane(part, each(0.01, 0.5))
  flat = flatten(part, membrane)
  least = membrane.load(flat).energy
  for point in 0..flat.size {
    for shift in [v2(1, 0), v2(-1, 0), v2(0, 1), v2(0, -1)] {
      for size in [1.0, 0.1] {
        var moved = copy flat
        moved[point] += shift * size
        expect membrane.load(moved).energy > 0.999 * least
      }
    }
  }
}
