// Finds the shortest way over a surface between two vertices, as a taut thread would lie. It
// crosses triangles freely, and bends only at vertices.
//
// Beams of straight lines spread out from the start and from each vertex where it could bend, and
// the triangles that they enter are unfolded into that vertex's plane. This is Chen and Han's
// method, with Xin and Wang's test for dropping a beam, and it tries first whatever could reach the
// goal soonest.
import math { pi, tau }
import ./geometry { V2, V3, distance_to_segment, v2 }
import ./mesh { Mesh, next_side }
import ./polygon
import ./way { Crossing, Way }

// In millimeters. Two lengths that are equal may be measured to differ by this much.
const rounding = 1e-9

// In radians. A file's rounding gives a flat vertex a shadow that's thinner than this, and beams
// from all of those would take a hundred times as long.
const least_shadow = 0.001

// A side, unfolded into the plane whose origin is a beam's source. `previous` is the position of
// the one that the beam came through before it.
data Gate { side: Int, start: V2, end: V2, previous: Int? }

// The lines from `source` through the part of a gate between `left`, which is nearer its start, and
// `right`. The way to the source is `behind` long.
data Beam { source: Int, behind: F64, gate: Gate, left: V2, right: V2 }

// The shortest way to a vertex so far. Its last leg comes straight from `source`, through
// `gate` unless it's along an edge, and heads for `at` in the source's plane.
data Arrival { length: F64, source: Int, gate: Int? = none, at: V2 = V2.zero() }

type Task = leave(vertex: Int, behind: F64) | follow(Beam)

// No way to the goal through this task is shorter than `bound`.
data Lead { bound: F64, task: Task }

type Search {
  surface: read Mesh,
  goal: V3,
  leaving: [List<Int>],
  arrivals: List<Arrival>,
  gates: List<Gate> = [],
  leads: Heap<Lead> = Heap(),
}

// Returns none if the two aren't on one surface.
pub fn shortest_way(surface: Mesh, from: Int, to: Int) -> Way? {
  leaving = surface.sides_leaving()
  var search = Search {
    surface,
    goal: surface.vertices[to],
    leaving,
    arrivals: List.filled(leaving.size, Arrival { length: F64.infinity(), source: from }),
  }

  search.arrive(from, Arrival { length: 0, source: from })
  while search.leads.pop(is_sooner) is some(lead) {
    if lead.bound >= search.arrivals[to].length { break }
    match lead.task {
      :leave(vertex, behind) => if behind == search.arrivals[vertex].length { search.leave(vertex) }
      :follow(beam) => if not search.is_beaten(beam) { search.follow(beam) }
    }
  }

  if search.arrivals[to].length.is_finite() { search.retrace(from, to) } else { none }
}

fn is_sooner(a: Lead, b: Lead) -> Bool { a.bound < b.bound }

fn Search.arrive(edit self, vertex: Int, arrival: Arrival) {
  if not (arrival.length < @arrivals[vertex].length - rounding) { return }
  @arrivals[vertex] = arrival
  bound = arrival.length + (@goal - @surface.vertices[vertex]).length()
  @leads.push(Lead { bound, task: :leave(vertex, arrival.length) }, is_sooner)
}

// Goes along each of a vertex's edges, and across each of its triangles if a thread can leave it
// that way.
fn Search.leave(edit self, source: Int) {
  behind = @arrivals[source].length
  shines = behind == 0 or @casts_shadow(source)
  for side in @leaving[source] {
    far = next_side(side)
    near_end = v2(@surface.length(side), 0)
    far_end = @apex(side, V2.zero(), near_end)
    for (vertex, at) in [(@surface.starts[far], near_end), (@surface.end(far), far_end)] {
      @arrive(vertex, Arrival { length: behind + at.length(), source })
    }

    if not shines { continue }
    beyond = @surface.across[far] else continue
    gate = Gate { side: beyond, start: far_end, end: near_end, previous: none }
    @queue(Beam { source, behind, gate, left: far_end, right: near_end })
  }
}

// Whether the beams that pass a vertex leave a gap behind it, as on a saddle, at a hole's corner or
// where two rims touch. A thread bends nowhere else.
fn Search.casts_shadow(self, vertex: Int) -> Bool {
  rims = @leaving[vertex].count(side => @surface.is_on_rim(side))
  angle = @leaving[vertex].sum(side => {
    apex = @apex(side, V2.zero(), v2(1, 0))
    apex.y.atan2(apex.x)
  })

  angle > tau - pi * F64(rims) + least_shadow
}

// Carries a beam across the triangle that it enters. If it misses the far corner, that's still
// reached from the beam's border, since it may be in a shadow that's too thin to count.
fn Search.follow(edit self, beam: Beam) {
  Gate { side, start, end, .. } = beam.gate
  (apex, previous) = (@apex(side, start, end), @gates.size)
  @gates.push(beam.gate)
  [from_left, from_right] = beam.margins(apex)
  at = if from_left < 0 { beam.left } else if from_right < 0 { beam.right } else { apex }
  length = beam.behind + at.length() + (apex - at).length()
  @arrive(@surface.end(next_side(side)), Arrival {
    length,
    source: beam.source,
    gate: previous,
    at,
  })

  for (exit, from, to) in [
    (next_side(next_side(side)), start, apex),
    (next_side(side), apex, end),
  ] {
    beyond = @surface.across[exit] else continue
    (left, right) = beam.part_of(from, to) else continue
    gate = Gate { side: beyond, start: from, end: to, previous }
    @queue(Beam { ..beam, gate, left, right })
  }
}

// Where the third corner of a side's triangle is, if the side lies from `start` to `end`.
fn Search.apex(self, side: Int, start: V2, end: V2) -> V2 {
  [a, b, c] = [side, next_side(side), next_side(next_side(side))].map(own => {
    @surface.vertices[@surface.starts[own]]
  }) else panic("there are three")

  turn = v2((b - a).dot(c - a), (b - a).cross(c - a).length()) / (b - a).length_squared()
  start + (end - start).rotate(turn)
}

// How far a point is inside each border of a beam.
fn Beam.margins(self, point: V2) -> [F64; 2] {
  [point.cross(@left) / @left.length(), @right.cross(point) / @right.length()]
}

// The part of a segment that's in a beam.
fn Beam.part_of(self, from: V2, to: V2) -> (V2, V2)? {
  var first = 0.0, last = 1.0
  for border, before in @margins(from) {
    after = @margins(to)[border]
    if before <= 0 and after <= 0 { return none }
    if before < 0 { first = max(first, before / (before - after)) }
    if after < 0 { last = min(last, before / (before - after)) }
  }

  if (last - first) * (to - from).length() <= rounding { return none }
  (from.mix(to, first), from.mix(to, last))
}

fn Search.queue(edit self, beam: Beam) {
  if @is_beaten(beam) { return }
  Gate { side, start, end, .. } = beam.gate
  (from, to) = (@surface.vertices[@surface.starts[side]], @surface.vertices[@surface.end(side)])
  left = from.mix(to, (beam.left - start).length() / (end - start).length())
  right = from.mix(to, (beam.right - start).length() / (end - start).length())
  bound = beam.behind
    + polygon.distance_to_segment(V2.zero(), beam.left, beam.right)
    + distance_to_segment(@goal, left, right)
  @leads.push(Lead { bound, task: :follow(beam) }, is_sooner)
}

// Whether all of a beam's part of its gate can be reached sooner, by way of one of the gate's ends.
fn Search.is_beaten(self, beam: Beam) -> Bool {
  Gate { side, start, end, .. } = beam.gate
  ways = [(@surface.starts[side], start, beam.right), (@surface.end(side), end, beam.left)]
  @arrivals[beam.source].length < beam.behind or ways.any(((vertex, at, far)) => {
    @arrivals[vertex].length + (far - at).length() < beam.behind + far.length() - rounding
  })
}

fn Search.retrace(self, from: Int, to: Int) -> Way {
  var found = Way { length: @arrivals[to].length, stops: [to] }, vertex = to
  while vertex != from {
    arrival = @arrivals[vertex]
    var next = arrival.gate
    while next is some(index) {
      (gate, heading) = (@gates[index], arrival.at.normalize_or_zero())
      (from_start, from_end) = (heading.cross(gate.start).abs(), heading.cross(gate.end).abs())
      found.crossings.push(Crossing { side: gate.side, from_start, from_end })
      next = gate.previous
    }

    vertex = arrival.source
    found.stops.push(vertex)
  }

  found
}
