// Divides a face into triangles, by clipping one corner at a time.
import ./geometry { V3, area_vector, face_area_vector }

// A triangle that's thinner than this, in millimeters, has no shape to preserve.
const min_height = 1e-6

// How far a face's corners may be from where they were meant to be. Three corners that are in a
// line, give or take this much, make a *sliver*, which is a last resort.
pub data Slack {
  distance: F64 = 0,  // In millimeters.
  fraction: F64 = 0,  // Of a triangle's longest side. Two diagonals that are this close are a tie.
}

// What it takes for a corner to be clipped. Its triangle has to be thicker than `height`, and than
// `fraction` of its longest side. Its diagonal is shared if another face has both its ends.
data Standard { height: F64 = min_height, fraction: F64 = 0, allows_shared: Bool = false }

// Strictest first. Each is tried only if no corner meets the one before it.
fn Slack.standards(self) -> List<Standard> {
  height = max(min_height, @distance)
  var standards: List<Standard> = [
    Standard { height, fraction: @fraction },  // It's no sliver, by either measure.
    Standard { height },                       // It may be thin for its length.
    Standard {},                               // It may be any sliver that has an area.
    Standard { allows_shared: true },          // The other face may join those two ends too.
  ]
  standards.dedup()
  standards
}

// Returns none if the face has no area, or crosses itself too badly to be divided. `is_shared` says
// whether another face has both of two vertices.
pub fn triangulate(
  vertices: [V3],
  face: [Int],
  slack: Slack,
  is_shared: fn(Int, Int) -> Bool,
) -> List<[Int; 3]>? {
  // No corner is left over, and none is made up.
  claim if result is some(made) {
    made.size == max(face.size - 2, 0)
      and made.all(triangle => triangle.all(vertex => face.has(vertex)))
  }

  (normal, standards) = (face_area_vector(vertices, face), slack.standards())
  var left = copy face, triangles = List<[Int; 3]>()
  while left.size >= 3 {
    invariant left.all(vertex => face.has(vertex))

    var found: Int? = none
    for standard in standards {
      found = best_ear(vertices, left, slack, corner => {
        (standard.allows_shared or left.size == 3 or not is_shared(corner[0], corner[2]))
          and can_clip(vertices, left, corner, normal, standard)
      })

      if found is not none { break }
    }

    ear = try found
    triangles.push(corner_at(left, ear))
    _ = left.remove(ear)
  }

  triangles
}

// The shortest diagonal goes first, which avoids slivers. If there's slack in its length, those
// that are nearly as short tie with it, and the corner at the lowest vertex wins.
fn best_ear(vertices: [V3], face: [Int], slack: Slack, is_ear: fn([Int; 3]) -> Bool) -> Int? {
  diagonals = List.filled_by(face.size, i => {
    [before, _, after] = corner_at(face, i)
    (vertices[before] - vertices[after]).length()
  })

  order = List.filled_by(face.size, i => i).sorted_by(i => diagonals[i])
  shortest = try order.first_where(i => is_ear(corner_at(face, i)))
  if slack.fraction == 0 { return shortest }

  tied = order.filter(i => diagonals[i] <= diagonals[shortest] * (1 + slack.fraction))
  tied.sorted_by(i => face[i]).first_where(i => is_ear(corner_at(face, i)))
}

fn corner_at(face: [Int], i: Int) -> [Int; 3] {
  [face[(i + face.size - 1) % face.size], face[i], face[(i + 1) % face.size]]
}

// A corner can be clipped if it's convex, and no other corner is in it or on its diagonal. Both
// have to be so by the standard's thickness.
fn can_clip(vertices: [V3], face: [Int], corner: [Int; 3], normal: V3, standard: Standard) -> Bool {
  (a, b, c) = (vertices[corner[0]], vertices[corner[1]], vertices[corner[2]])
  area = area_vector(a, b, c)
  longest = max((b - a).length(), max((c - b).length(), (a - c).length()))
  least_area = max(standard.height, standard.fraction * longest) * longest / 2
  if area.length() <= least_area or area.dot(normal) <= 0 { return false }

  up = normal / normal.length()
  face.all(
    other => corner.has(other) or [(a, b), (b, c), (c, a)].any(((from, to)) => {
      area_vector(from, to, vertices[other]).dot(up) < -least_area
    })
  )
}
