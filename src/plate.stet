// On a flat plate, the direct way is the straight line, even where that crosses a hole or a notch.
import graph { reachable }
import ./geometry { V3, v2 }
import ./mesh { Mesh }
import ./way { Crossing, Way }
import ./weld { max_crack }

// The cosine of 2 degrees. No triangle of a flat plate is tilted by more than that.
const level = 0.99939

// Returns none unless the surface that the two vertices are on is flat.
pub fn straight_line(surface: Mesh, from: Int, to: Int) -> Way? {
  leaving = surface.sides_leaving()
  vertices = reachable([from], vertex => leaving[vertex].map(side => surface.end(side))).keys()
  sides = vertices.flat_map(vertex => copy leaving[vertex])
  var total = V3.zero()
  for side in sides { total += surface.area_vector(side / 3) }
  up = try total.normalize()
  if sides.any(side => surface.area_vector(side / 3).normalize_or_zero().dot(up) < level) {
    return none
  }

  // In these places, x is along the line and y is to its left.
  span = surface.vertices[to] - surface.vertices[from]
  (ahead, left) = (try span.normalize(), try up.cross(span).normalize())
  places = surface.vertices.map(vertex => {
    offset = vertex - surface.vertices[from]
    v2(offset.dot(ahead), offset.dot(left))
  })

  var line = Way { length: span.length(), stops: [from, to] }
  line.stops += vertices.filter(vertex => {
    places[vertex].y.abs() <= max_crack and 0 < places[vertex].x < line.length
  })

  for side in sides {
    (start, end) = (places[surface.starts[side]], places[surface.end(side)])
    if min(start.y, end.y) >= -max_crack or max(start.y, end.y) <= max_crack { continue }
    if 0 < start.mix(end, start.y / (start.y - end.y)).x < line.length {
      line.crossings.push(Crossing { side, from_start: start.y.abs(), from_end: end.y.abs() })
    }
  }

  line
}
