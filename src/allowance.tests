import math { tau }
import ./outlines { all_seams }
import ./polygon { Extent, depth }

test "only a seam gets an allowance" {
  square: List<V2> = [v2(0, 0), v2(20, 0), v2(20, 20), v2(0, 20)]
  outlines = Outlines { rings: [square], is_seam: [[false, true, false, false]] }
  lines = cutting_lines(outlines, 5)
  expect lines.size == 1 and area(lines[0]).is_near(500, 0.01)
  expect (Extent.of(lines[0]).high - v2(25, 20)).length() < 0.001
}

test "the cut doesn't enter a dart that's narrower than its two allowances" {
  gap = each(0.0, 1e-7, 2.0)
  ring: List<V2> = [
    v2(0, 0),
    v2(50 - gap, 0),
    v2(50, 60),
    v2(50 + gap, 0),
    v2(100, 0),
    v2(100, 100),
    v2(0, 100),
  ]
  lines = cutting_lines(all_seams([ring]), 5)
  expect lines.size == 1 and depth(lines, v2(50, 0)) > 4.5
}

test "the cut encloses just what's within the allowance of a jagged piece with a hole" (seed: u64) {
  var rng = random.new(seed)
  (count, width) = (8 + rng.below(40), 0.5 + 15 * rng.float())
  rings = [
    List.filled_by(count, i => direction(tau * F64(i) / F64(count)) * (25 + 40 * rng.float())),
    List.filled_by(count, i => direction(-tau * F64(i) / F64(count)) * (5 + 15 * rng.float())),
  ]
  lines = cutting_lines(all_seams(rings), width)
  for point in lines.flat_map(line => copy line) {
    expect depth(rings, point).is_near(-width, 0.004 * width)
  }

  for _ in 0..300 {
    point = direction(tau * rng.float()) * (90 * rng.float())
    spare = width + depth(rings, point)
    if spare.abs() > 0.004 * width {
      expect winding(lines, point) == if spare > 0 { 1 } else { 0 }
    }
  }
}
