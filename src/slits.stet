// An allowance can reach across a narrow gap, and cover something that still has to be cut. A slit
// is a line to cut along there. It has material on both sides, and never enters the piece.
import ./allowance { outward }
import ./geometry { V2 }
import ./outlines { Outlines }
import ./polygon { after, depth, distance_to_segment, nearest_on_segment, winding }

// In millimeters. The rim is followed this far outside it, clear of the cutting line's rounding.
pub const hair = 0.001
pub const shortest_slit = 0.01

// The parts of the model's rim that the cutting lines don't follow.
pub fn along_rim(outlines: Outlines, cut_lines: [List<V2>]) -> List<List<V2>> {
  var slits = List<List<V2>>()
  for r, ring in outlines.rings {
    for i, start in ring {
      if outlines.is_seam[r][i] { continue }
      end = after(ring, i)
      shift = outward(end - start) * hair
      for (from, to) in split_by(cut_lines, start + shift, end + shift) {
        if winding(cut_lines, from.mix(to, 0.5)) > 0 { extend(edit slits, from, to) }
      }
    }
  }

  slits
}

// A seam that has both its banks on one piece. Each point of the first is joined to the same point
// of the second.
pub data Gap { first: List<V2>, second: List<V2> }

// Parts the two banks, by cutting midway between them wherever their allowances meet.
pub fn down_the_middle(
  gap: Gap,
  piece: [List<V2>],
  cut_lines: [List<V2>],
  allowance: F64,
) -> List<List<V2>> {
  middle = List.filled_by(gap.first.size, i => gap.first[i].mix(gap.second[i], 0.5))

  // The banks of a seam along just one edge can't move apart.
  if gap.first == gap.second { return [middle] }

  rings = piece + cut_lines
  var slits = List<List<V2>>()
  for i in 1..middle.size {
    for (from, to) in split_by(rings, middle[i - 1], middle[i]) {
      at = from.mix(to, 0.5)
      is_spare = winding(cut_lines, at) > 0 and winding(piece, at) == 0
      if is_spare and [from, at, to].any(point => gap.has(point, piece, 2 * allowance)) {
        extend(edit slits, from, to)
      }
    }
  }

  slits
}

// Whether both banks are within reach of a point, and in plain sight. If they're at two ends of the
// piece, what's midway between them is in no gap of theirs.
fn Gap.has(self, point: V2, piece: [List<V2>], reach: F64) -> Bool {
  [@first[..], @second[..]].all(bank => any i in 1..bank.size {
    spot = nearest_on_segment(point, bank[i - 1], bank[i])
    (spot - point).length() <= reach and stays_out(piece, spot, point)
  })
}

// Whether a straight cut stays out of the piece. It may run along an outline.
pub fn stays_out(piece: [List<V2>], from: V2, to: V2) -> Bool {
  // A cut that runs along a side can enter the piece at its corner, without quite crossing it.
  var stops = split_by(piece, from, to).map(part => part.1)
  for ring in piece {
    for corner in ring {
      if distance_to_segment(corner, from, to) < hair {
        stops.push(nearest_on_segment(corner, from, to))
      }
    }
  }

  stops = [from] + stops.sorted_by(stop => (stop - from).length())
  every i in 1..stops.size { depth(piece, stops[i - 1].mix(stops[i], 0.5)) < hair / 10 }
}

// Divides a segment wherever a ring meets it, so that each part is all inside or all outside.
fn split_by(rings: [List<V2>], from: V2, to: V2) -> List<(V2, V2)> {
  var shares: List<F64> = [0, 1]
  for ring in rings {
    for i, a in ring {
      share = crossing(from, to, a, after(ring, i)) else continue
      shares.push(share)
    }
  }

  points = shares.sorted_by(share => share).map(share => from.mix(to, share))
  List.filled_by(points.size - 1, i => (points[i], points[i + 1]))
}

// The share of the way along a segment where the one from a to b meets it, unless that's at an end.
pub fn crossing(from: V2, to: V2, a: V2, b: V2) -> F64? {
  if (to - from).cross(a - from) * (to - from).cross(b - from) > 0 { return none }
  share = (a - from).cross(b - a) / (to - from).cross(b - a)
  if 0 < share < 1 { share } else { none }
}

// Carries the last slit on if it ends at `from`, and otherwise begins another.
fn extend(edit slits: List<List<V2>>, from: V2, to: V2) {
  if slits.last()?.last() is some(end) and (end - from).length() < shortest_slit {
    slits[slits.size - 1].push(to)
  } else if (to - from).length() >= shortest_slit {
    slits.push([from, to])
  }
}
