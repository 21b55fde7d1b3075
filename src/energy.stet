// The strain energy of a patch that's laid flat.
//
// A triangle whose lengths change by at most e1 and at least e2 has the energy
// area * (f(e1) + f(e2)) / 2. f(e) is e^2 until the material nears its limit, where it locks up and
// becomes far stiffer. So the least energy spreads strain out before it lets any pass the limit.
import ./geometry { V2, v2 }
import ./patch { Patch }

const locks_at = 0.9  // A share of the limit.
const locked_stiffness = 100.0

// A triangle's true shape, laid in a plane of its own.
pub data Element {
  points: [Int; 3],
  area: F64,
  // For each corner, the slope of the function that's 1 there and 0 at the others.
  slopes: [V2; 3],
}

pub type Membrane { pub readonly elements: List<Element>, slack: F64 }

pub data Load { energy: F64, gradient: List<V2> }

pub fn Membrane.new(part: Patch, limit: F64) -> Membrane {
  elements = List.filled_by(part.triangles.size, triangle => {
    [a, b, c] = part.corners(triangle, part.points)
    (area, base) = (part.area(triangle), (b - a).length())
    (second, third) = (v2(base, 0), v2((c - a).dot(b - a), 2 * area) / base)
    Element {
      points: [
        part.starts[3 * triangle],
        part.starts[3 * triangle + 1],
        part.starts[3 * triangle + 2],
      ],
      area,
      slopes: [
        (third - second).perpendicular() / (2 * area),
        -third.perpendicular() / (2 * area),
        second.perpendicular() / (2 * area),
      ],
    }
  })

  Membrane { elements, slack: locks_at * limit }
}

pub fn Membrane.load(self, flat: [V2]) -> Load {
  var load = Load { energy: 0, gradient: List.filled(flat.size, V2.zero()) }
  for element in @elements {
    (energy, gradient) = @element_load(element, flat)
    load.energy += energy
    for corner in 0..3 { load.gradient[element.points[corner]] += gradient[corner] }
  }

  load
}

// The part of the energy that comes from strain near or past the limit.
pub fn Membrane.excess(self, flat: [V2]) -> F64 {
  @load(flat).energy - (Membrane { ..self, slack: F64.infinity() }).load(flat).energy
}

// The force with which a side's neighbor has to pull on it, to keep its triangle as it lies.
pub fn Membrane.pull_on(self, side: Int, flat: [V2]) -> V2 {
  (_, gradient) = @element_load(@elements[side / 3], flat)
  gradient[(side + 2) % 3] * -2
}

// A triangle's energy, and its gradient at each corner.
fn Membrane.element_load(self, element: Element, flat: [V2]) -> (F64, [V2; 3]) {
  [a, b, c] = element.points
  [_, slope_b, slope_c] = element.slopes
  (to_b, to_c) = (flat[b] - flat[a], flat[c] - flat[a])
  along_x = to_b * slope_b.x + to_c * slope_c.x
  along_y = to_b * slope_b.y + to_c * slope_c.y

  // The map is a turn with even growth, plus a shear. Its strains are scale - 1 +- skew.
  turn = v2(along_x.x + along_y.y, along_x.y - along_y.x) * 0.5
  shear = v2(along_x.x - along_y.y, along_x.y + along_y.x) * 0.5
  (scale, skew) = (turn.length_squared().sqrt(), shear.length_squared().sqrt())
  (most_energy, most_stress) = @respond(scale - 1 + skew)
  (least_energy, least_stress) = @respond(scale - 1 - skew)
  energy = element.area * (most_energy + least_energy) / 2

  by_turn = resized(turn, scale, element.area * (most_stress + least_stress) / 2)
  by_shear = resized(shear, skew, element.area * (most_stress - least_stress) / 2)
  by_x = by_turn + by_shear
  by_y = (by_turn - by_shear).perpendicular()
  at_b = by_x * slope_b.x + by_y * slope_b.y
  at_c = by_x * slope_c.x + by_y * slope_c.y
  (energy, [-at_b - at_c, at_b, at_c])
}

// f, and half its slope.
fn Membrane.respond(self, strain: F64) -> (F64, F64) {
  beyond = if strain.abs() > @slack { strain - @slack.copysign(strain) } else { 0.0 }
  (strain * strain + locked_stiffness * beyond * beyond, strain + locked_stiffness * beyond)
}

// A vector of no length has no direction, and then any will do.
fn resized(vector: V2, length: F64, new_length: F64) -> V2 {
  if length > 0 { vector * (new_length / length) } else { v2(new_length, 0) }
}
