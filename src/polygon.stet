// Closed loops of points on paper, and the boxes around them.
import ./geometry { V2, v2 }

pub data Extent { low: V2, high: V2 }

pub fn Extent.of(points: [V2]) -> Extent {
  var extent = Extent { low: points[0], high: points[0] }
  for point in points {
    extent = Extent { low: extent.low.min(point), high: extent.high.max(point) }
  }

  extent
}

pub fn Extent.around(center: V2, span: V2) -> Extent {
  Extent { low: center - span / 2, high: center + span / 2 }
}

pub fn Extent.span(self) -> V2 { @high - @low }

pub fn Extent.center(self) -> V2 { @low.mix(@high, 0.5) }

pub fn Extent.corners(self) -> List<V2> { [@low, v2(@high.x, @low.y), @high, v2(@low.x, @high.y)] }

// The part that two boxes share, if they meet.
pub fn Extent.overlap(self, other: Extent) -> Extent {
  Extent { low: @low.max(other.low), high: @high.min(other.high) }
}

pub fn Extent.has(self, point: V2) -> Bool {
  @low.x <= point.x <= @high.x and @low.y <= point.y <= @high.y
}

pub fn Extent.meets(self, other: Extent) -> Bool {
  @low.x < other.high.x
    and other.low.x < @high.x
    and @low.y < other.high.y
    and other.low.y < @high.y
}

pub fn turned(points: [V2], turn: V2) -> List<V2> { points.map(point => point.rotate(turn)) }

// The point that follows point i, going round.
pub fn after(ring: [V2], i: Int) -> V2 { ring[(i + 1) % ring.size] }

// Positive if the ring runs counterclockwise.
pub fn area(ring: [V2]) -> F64 {
  var twice = 0.0
  for i, point in ring { twice += point.cross(after(ring, i)) }
  twice / 2
}

// How many times the rings go counterclockwise round a point.
pub fn winding(rings: [List<V2>], point: V2) -> Int {
  var turns = 0
  for ring in rings {
    for i, from in ring {
      to = after(ring, i)
      leftness = (to - from).cross(point - from)
      if from.y <= point.y < to.y and leftness > 0 { turns += 1 }
      if to.y <= point.y < from.y and leftness < 0 { turns -= 1 }
    }
  }

  turns
}

// How far a point is from the nearest ring. It's negative if the point is outside them.
pub fn depth(rings: [List<V2>], point: V2) -> F64 {
  var nearest = F64.infinity()
  for ring in rings {
    for i, from in ring {
      nearest = min(nearest, distance_to_segment(point, from, after(ring, i)))
    }
  }

  if winding(rings, point) > 0 { nearest } else { -nearest }
}

pub fn distance_to_segment(point: V2, from: V2, to: V2) -> F64 {
  (nearest_on_segment(point, from, to) - point).length()
}

pub fn nearest_on_segment(point: V2, from: V2, to: V2) -> V2 {
  along = if from == to {
    0.0
  } else {
    (point - from).dot(to - from) / (to - from).length_squared()
  }

  from.mix(to, along.clamp(0, 1))
}

test "a square with a square hole" {
  outer: List<V2> = [v2(0, 0), v2(10, 0), v2(10, 10), v2(0, 10)]
  hole: List<V2> = [v2(4, 4), v2(4, 6), v2(6, 6), v2(6, 4)]
  rings = [outer, hole]
  expect area(outer) == 100 and area(hole) == -4
  expect [v2(1, 4), v2(5, 5), v2(13, 14)].map(point => depth(rings, point)) == [1, -1, -5]
}
