import random
import ./geometry { v2 }

test "finds the positions that gave the forces" (size: u8, seed: u64) {
  var rng = random.new(seed), springs = List<Spring>()
  count = Int(size) + 1
  for a in 1..count {
    for _ in 0..=rng.below(3) {
      springs.push(Spring { a, b: rng.below(a), stiffness: 0.1 + rng.float() })
    }
  }

  positions = List.filled_by(count, _ => v2(rng.float(), rng.float()))
  var forces = List.filled(count, V2.zero())
  for spring in springs {
    pull = (positions[spring.a] - positions[spring.b]) * spring.stiffness
    forces[spring.a] += pull
    forces[spring.b] -= pull
  }

  solved = Laplacian(count, springs).solve(forces)
  for node in 0..count {
    expect ((solved[node] - solved[0]) - (positions[node] - positions[0])).length() < 1e-9
  }
}
