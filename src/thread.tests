import math { pi }
import random
import ./geometry { v3 }
import ./obj
import ./shapes { Kind }

fn length_between(surface: Mesh, from: Int, to: Int) -> F64? {
  shortest_way(surface, surface.welded[from], surface.welded[to])?.length
}

test "on a tube, a thread is the straight line of the unrolled wall, the shorter way round" (
  seed: u64,
) {
  var rng = random.new(seed)
  (columns, rows) = (3 + rng.below(40), 1 + rng.below(12))
  (first, second, row) = (rng.below(columns), rng.below(columns), rng.below(rows + 1))
  tube = Mesh(shapes.placed(shapes.tube(columns, rows), seed, 1, each(6, 13)))
  steps = min((second - first).abs(), columns - (second - first).abs())
  wanted = (F64(steps) * 100 * (pi / F64(columns)).sin()).hypot(F64(60 * row) / F64(rows))
  expect length_between(tube, first, row * (columns + 1) + second) is some(length)
    and length.is_near(wanted, 1e-4)
}

test "a thread crosses a box's edge, and bends round a hole" {
  folded =
    shapes.grid(2, 1, (x, y) => v3(F64(10 * min(x, 1)), F64(15 * y), F64(10 * max(x - 1, 0))))
  expect length_between(Mesh(folded), 0, 5) is some(over) and over.is_near(25, 1e-9)

  var plate = shapes.sheet(3)
  _ = plate.faces.remove(4)
  expect length_between(Mesh(plate), 0, 15) is some(round)
    and round.is_near(2 * 10.0.hypot(20), 1e-9)
}

test "a thread passes where two faces touch, but doesn't jump between surfaces" {
  tips = "v 0 0 0\nv 3 0 0\nv 3 1 0\nv -4 0 0\nv -4 1 0\nf 1 2 3\nf 1 5 4"
  expect length_between(Mesh(obj.parse(tips)), 1, 3) == 7
  expect length_between(Mesh(shapes.coins([3, 3])), 0, 3) is none
}

// The shortest way from a vertex to each of the others, by way of points that divide every side
// into that many parts.
fn slow_lengths(surface: Mesh, from: Int, parts: Int) -> List<F64> {
  var places = copy surface.vertices, stations = List<List<Int>>()
  for side, start in surface.starts {
    if surface.edge(side) < side {
      stations.push(stations[surface.edge(side)])
      continue
    }

    (a, b) = (surface.vertices[start], surface.vertices[surface.end(side)])
    stations.push([start, surface.end(side)] + List.filled_by(parts - 1, i => places.size + i))
    places += List.filled_by(parts - 1, i => a.mix(b, F64(i + 1) / F64(parts)))
  }

  var lengths = List.filled(places.size, F64.infinity()), has_changed = true
  lengths[from] = 0
  while replace(edit has_changed, false) {
    for sides in stations.chunks(3) {
      points = sides.flat_map(own => copy own)
      for a in points {
        for b in points {
          length = lengths[a] + (places[b] - places[a]).length()
          if length < lengths[b] - 1e-9 {
            lengths[b] = length
            has_changed = true
          }
        }
      }
    }
  }

  lengths
}

test "a thread is no longer than a slow search's way, and hardly shorter, on any shape" (
  kind: Kind,
  holes: List<u8>,
  start: u8,
) {
  surface = Mesh(kind.model(holes))
  from = surface.starts[Int(start) % surface.starts.size]
  slow = slow_lengths(surface, from, 8)
  for to in Set.of(surface.starts) {
    length = length_between(surface, from, to) else F64.infinity()
    expect 0.98 * slow[to] <= length <= slow[to] + 1e-6
  }
}
