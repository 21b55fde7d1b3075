// The strain energy of a patch that's laid flat.
//
// A triangle whose lengths change by at most e1 and at least e2 has the energy
// area * (f(e1) + f(e2)) / 2, where f(e) = e^2 + e^4 / limit^2. The material stiffens near its
// limit, so the least energy spreads strain out instead of letting it peak.
import ./geometry { V2, v2 }
import ./patch { Patch }

// A triangle's true shape, laid in a plane of its own.
pub data Element {
  points: [Int; 3],
  area: F64,
  // For each corner, the slope of the function that's 1 there and 0 at the others.
  slopes: [V2; 3],
}

pub type Membrane { pub readonly elements: List<Element>, stiffening: F64 }

pub data Load { energy: F64, gradient: List<V2> }

pub fn Membrane.new(part: Patch, limit: F64) -> Membrane {
  elements = List.filled_by(part.triangles.size, triangle => {
    [a, b, c] = part.corners(triangle, part.points)
    (area, base) = (part.area(triangle), (b - a).length())
    (second, third) = (v2(base, 0), v2((c - a).dot(b - a), 2 * area) / base)
    Element {
      points: [
        part.starts[3 * triangle],
        part.starts[3 * triangle + 1],
        part.starts[3 * triangle + 2],
      ],
      area,
      slopes: [
        (third - second).perpendicular() / (2 * area),
        -third.perpendicular() / (2 * area),
        second.perpendicular() / (2 * area),
      ],
    }
  })

  Membrane { elements, stiffening: 1 / (limit * limit) }
}

pub fn Membrane.load(self, flat: [V2]) -> Load {
  var load = Load { energy: 0, gradient: List.filled(flat.size, V2.zero()) }
  for element in @elements {
    (energy, gradient) = @element_load(element, flat)
    load.energy += energy
    for corner in 0..3 { load.gradient[element.points[corner]] += gradient[corner] }
  }

  load
}

// A triangle's energy, and its gradient at each corner.
fn Membrane.element_load(self, element: Element, flat: [V2]) -> (F64, [V2; 3]) {
  [a, b, c] = element.points
  [_, slope_b, slope_c] = element.slopes
  (to_b, to_c) = (flat[b] - flat[a], flat[c] - flat[a])
  along_x = to_b * slope_b.x + to_c * slope_c.x
  along_y = to_b * slope_b.y + to_c * slope_c.y

  // The map is a turn with even growth, plus a shear. Its strains are growth +- |shear|.
  turn = v2(along_x.x + along_y.y, along_x.y - along_y.x) * 0.5
  shear = v2(along_x.x - along_y.y, along_x.y + along_y.x) * 0.5
  scale = turn.length_squared().sqrt()
  growth = scale - 1
  (g2, s2) = (growth * growth, shear.length_squared())
  energy = element.area * (g2 + s2 + @stiffening * (g2 * g2 + 6 * g2 * s2 + s2 * s2))

  // A mirror image has no turn, and then any direction will do.
  direction = if scale > 0 { turn / scale } else { v2(1, 0) }
  by_turn = direction * (element.area * growth * (1 + @stiffening * (2 * g2 + 6 * s2)))
  by_shear = shear * (element.area * (1 + @stiffening * (6 * g2 + 2 * s2)))
  by_x = by_turn + by_shear
  by_y = (by_turn - by_shear).perpendicular()
  at_b = by_x * slope_b.x + by_y * slope_b.y
  at_c = by_x * slope_c.x + by_y * slope_c.y
  (energy, [-at_b - at_c, at_b, at_c])
}
