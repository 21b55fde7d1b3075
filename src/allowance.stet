// The line to cut along: a piece's outline, widened along its seams but not along the model's rim.
//
// A rough line is traced first, which winds once round the piece and once round each strip of
// allowance. Where strips meet, as they do in a dart, it crosses itself. Swapping its strands at
// every crossing gives rings that don't cross, and those with bare material beside them are kept.
import random
import ./geometry { V2, direction, v2 }
import ./outlines { Outlines }
import ./polygon { after, area, winding }

const arc_step = 0.15       // In radians. An arc is then true to 0.3% of the allowance.
const smallest_hole = 0.01  // In square millimeters.

// The rough line is shaken by up to this many millimeters, so that no two parts of it just touch.
const shake = 1e-5

// The piece is to the left of each ring in the result.
pub fn cutting_lines(outlines: Outlines, width: F64) -> List<List<V2>> {
  if width == 0 { return outlines.rings }

  var rng = random.new(1)
  rough = List.filled_by(outlines.rings.size, r => {
    trace_around(outlines.rings[r], outlines.is_seam[r], width)
      .map(point => point + v2(rng.float(), rng.float()) * shake)
  })

  var rings = uncross(rough)
  outer = rings.swap_remove(rings.find_max_by(ring => area(ring)) else return [])
  [outer] + rings.filter(ring => area(ring) < -smallest_hole and winding(rough, beside(ring)) <= 0)
}

fn trace_around(ring: [V2], is_seam: [Bool], width: F64) -> List<V2> {
  var line = List<V2>()
  for i, corner in ring {
    before = (i + ring.size - 1) % ring.size
    (arriving, leaving) = (corner - ring[before], after(ring, i) - corner)
    offsets: List<V2> = match (is_seam[before], is_seam[i]) {
      (false, false) => [V2.zero()]
      (true, false) => [outward(arriving), V2.zero()]
      (false, true) => [V2.zero(), outward(leaving)]
      (true, true) => round_corner(arriving, leaving, width)
    }

    line += offsets.map(offset => corner + offset * width)
  }

  line
}

pub fn outward(side: V2) -> V2 { -side.perpendicular().normalize_or_zero() }

// The way from one strip to the next, in widths from the corner between them.
fn round_corner(arriving: V2, leaving: V2, width: F64) -> List<V2> {
  (from, to) = (outward(arriving), outward(leaving))
  turn = from.cross(to).atan2(from.dot(to))
  if turn > arc_step / 2 {
    steps = (turn / arc_step).ceil().to_int() else panic("a turn is at most half a circle")
    return List.filled_by(steps + 1, step => from.rotate(direction(turn * F64(step) / F64(steps))))
  }

  // The strips' outer edges meet near the corner, unless the turn is too sharp for their length.
  has_room = width * (turn.abs() / 2).tan() < min(arriving.length(), leaving.length()) / 2
  if has_room { [(from + to) / (1 + from.dot(to))] } else { [from, V2.zero(), to] }
}

// A point just to the right of a ring.
fn beside(ring: [V2]) -> V2 {
  longest = List
      .filled_by(ring.size, i => (after(ring, i) - ring[i]).length())
      .find_max_by(length => length)
    else panic("a ring has a side")
  (from, to) = (ring[longest], after(ring, longest))
  from.mix(to, 0.5) + outward(to - from) * (shake / 1e4)
}

// A straight part of the rough line, from one node to the next.
data Segment { from: Int, to: Int, left: F64, crossings: List<Crossing> = [] }

// A crossing is two nodes in one place. Each strand arrives at one, and leaves from the other.
data Crossing { along: F64, arrival: Int, departure: Int }

fn uncross(lines: [List<V2>]) -> List<List<V2>> {
  var nodes = List<V2>(), segments = List<Segment>()
  for line in lines {
    for i, point in line {
      left = min(point.x, after(line, i).x)
      segments.push(Segment { from: nodes.size + i, to: nodes.size + (i + 1) % line.size, left })
    }

    nodes.extend(line)
  }

  find_crossings(edit segments, edit nodes)
  var next = List<Int?>.filled(nodes.size, none)
  for segment in segments {
    var node = segment.from
    for crossing in segment.crossings.sorted_by(crossing => crossing.along) {
      next[node] = crossing.arrival
      node = crossing.departure
    }

    next[node] = segment.to
  }

  var rings = List<List<V2>>()
  for first in 0..nodes.size {
    var ring = List<V2>(), node = first
    while next[node].take() is some(onward) {
      ring.push(nodes[node])
      node = onward
    }

    if not ring.is_empty() { rings.push(ring) }
  }

  rings
}

fn find_crossings(edit segments: List<Segment>, edit nodes: List<V2>) {
  segments.sort_by(segment => segment.left)
  for i in 0..segments.size {
    (a, b) = (nodes[segments[i].from], nodes[segments[i].to])
    for j in i + 1..segments.size {
      if segments[j].left > max(a.x, b.x) { break }
      (c, d) = (nodes[segments[j].from], nodes[segments[j].to])
      along_first = crossing_share(a, b, c, d) else continue
      along_second = crossing_share(c, d, a, b) else continue
      (one, other) = (nodes.size, nodes.size + 1)
      nodes.grow_by(2, a.mix(b, along_first))
      segments[i].crossings.push(Crossing { along: along_first, arrival: one, departure: other })
      segments[j].crossings.push(Crossing { along: along_second, arrival: other, departure: one })
    }
  }
}

// How far from a to b the line through c and d is crossed, if it is.
fn crossing_share(a: V2, b: V2, c: V2, d: V2) -> F64? {
  (at_a, at_b) = ((d - c).cross(a - c), (d - c).cross(b - c))
  if at_a * at_b < 0 { at_a / (at_a - at_b) } else { none }
}
