// Lays a patch flat with the least strain energy that it can find.
import ./energy { Load, Membrane }
import ./geometry { V2, v2 }
import ./laplacian { Laplacian, Spring }
import ./mesh { next_side }
import ./patch { Patch, Reach }

const max_steps = 150
const steps_remembered = 6

// The search stops when a step would save less than this share of the energy.
const tolerance = 1e-4

// One step of the search: how far the points moved, and how the gradient changed.
data Step { moved: List<V2>, changed: List<V2>, curvature: F64 }

// Returns a position for each of the patch's points. The search is L-BFGS, with the patch's
// Laplacian as its first guess at the Hessian.
pub fn flatten(part: Patch, membrane: Membrane) -> List<V2> {
  stiffness = Laplacian(part.points.size, springs_of(membrane))
  var flat = unroll(part, membrane, stiffness)
  var load = membrane.load(flat), history = List<Step>(), softness = 1.0
  for _ in 0..max_steps {
    direction = descent(load.gradient, history, stiffness, softness)
    if not history.is_empty() and -dot(direction, load.gradient) <= tolerance * load.energy {
      break
    }

    (next, next_load) = go_downhill(membrane, flat, load, direction) else break
    moved = plus(next, -1, flat)
    changed = plus(next_load.gradient, -1, load.gradient)
    curvature = dot(moved, changed)
    if curvature > 0 {
      softness = curvature / dot(changed, stiffness.solve(changed))
      if history.size == steps_remembered { _ = history.remove(0) }
      history.push(Step { moved, changed, curvature })
    }

    flat = next
    load = next_load
  }

  flat
}

fn springs_of(membrane: Membrane) -> List<Spring> {
  var springs = List<Spring>()
  for element in membrane.elements {
    for (a, b) in [(0, 1), (1, 2), (2, 0)] {
      stiffness = -element.area * element.slopes[a].dot(element.slopes[b])
      springs.push(Spring { a: element.points[a], b: element.points[b], stiffness })
    }
  }

  springs
}

// The first guess, which is exact for a patch that needs no strain. Each triangle is turned to
// match a neighbor, from the middle outward, and the points then fit those turns as best they can.
fn unroll(part: Patch, membrane: Membrane, stiffness: Laplacian) -> List<V2> {
  border = part.outlines().flat_map(sides => sides.map(side => side / 3))
  middle = if border.is_empty() { 0 } else { part.farthest_from(border) }
  var turns = List.filled(part.triangles.size, v2(1, 0))
  order = part.spread([middle])
  for reach in order {
    entry = reach.entry else continue
    exit = part.across[entry] else panic("it was entered from a neighbor")
    (own, wanted) = (inward(membrane, entry), -inward(membrane, exit).rotate(turns[exit / 3]))
    turns[reach.triangle] = wanted.rotate(v2(own.x, -own.y))
  }

  var forces = List.filled(part.points.size, V2.zero())
  for triangle, element in membrane.elements {
    for corner, point in element.points {
      forces[point] += element.slopes[corner].rotate(turns[triangle]) * element.area
    }
  }

  // A long sliver can spoil the solver's answer by rounding, and even make it infinite.
  (fitted, hinged) = (stiffness.solve(forces), hinge(part, membrane, order, turns))
  if membrane.load(fitted).energy <= membrane.load(hinged).energy { fitted } else { hinged }
}

// Puts each point where the first triangle to reach it has it.
fn hinge(part: Patch, membrane: Membrane, order: [Reach], turns: [V2]) -> List<V2> {
  var flat = List.filled(part.points.size, V2.zero()), is_placed = List.filled(flat.size, false)
  is_placed[part.starts[3 * order[0].triangle]] = true
  for reach in order {
    entry = reach.entry else (3 * reach.triangle)
    for side in [entry, next_side(entry)] {
      if replace(edit is_placed[part.end(side)], true) { continue }
      heading = -inward(membrane, side).perpendicular().rotate(turns[reach.triangle])
      flat[part.end(side)] = flat[part.starts[side]] + heading * part.length(side)
    }
  }

  flat
}

// The direction from a side into its triangle, in that triangle's own plane.
fn inward(membrane: Membrane, side: Int) -> V2 {
  slope = membrane.elements[side / 3].slopes[(side + 2) % 3]
  slope / slope.length()
}

// The two-loop recursion of L-BFGS.
fn descent(gradient: [V2], history: [Step], stiffness: Laplacian, softness: F64) -> List<V2> {
  var force = gradient.map(slope => -slope), weights = List.filled(history.size, 0.0)
  for i, step in reverse history {
    weights[i] = dot(step.moved, force) / step.curvature
    force = plus(force, -weights[i], step.changed)
  }

  var direction = stiffness.solve(force).map(shift => shift * softness)
  for i, step in history {
    weight = weights[i] - dot(step.changed, direction) / step.curvature
    direction = plus(direction, weight, step.moved)
  }

  direction
}

// Shortens the step until it lowers the energy. Returns none if no step does.
fn go_downhill(membrane: Membrane, flat: [V2], load: Load, direction: [V2]) -> (List<V2>, Load)? {
  fall = -dot(direction, load.gradient)
  if not (fall > 1e-18) { return none }  // All that's left is rounding.

  // The energy can't go below zero, so a parabola's lowest point is no farther than this.
  var size = min(1, 2 * load.energy / fall)
  for _ in 0..20 {
    next = plus(copy flat, size, direction)
    next_load = membrane.load(next)
    if next_load.energy <= load.energy - 1e-4 * size * fall { return (next, next_load) }
    size /= 3
  }

  none
}

fn dot(a: [V2], b: [V2]) -> F64 {
  var total = 0.0
  for i, item in a { total += item.dot(b[i]) }
  total
}

fn plus(take a: List<V2>, factor: F64, b: [V2]) -> List<V2> {
  for i, item in b { a[i] += item * factor }
  a
}
