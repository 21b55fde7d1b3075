// Divides a face into triangles, by clipping one corner at a time.
import ./geometry { V3, area_vector, face_area_vector }

// A triangle that's thinner than this, in millimeters, has no shape to preserve.
const min_height = 1e-6

// A file's rounding changes a length by less than this share of it.
const play = 0.001

// The kinds of corner to clip, best first.
table Attempt | margin: F64 | minds_wobble: Bool | may_share: Bool {
  stout       | play        | true               | false
  firm        | 0           | true               | false
  unshared    | 0           | false              | false
  shared_too  | 0           | false              | true
}

// Returns none if the face has no area, or crosses itself too badly to be divided. `is_shared` says
// whether another face has both of two vertices. That face may join them too, so a diagonal between
// them is a last resort.
//
// Rounding can break a tie between two diagonals, or make a sliver of three corners in a line. If
// `is_steady`, it does neither, so the face is divided the same way however it's placed or wound.
// Corners that are within `wobble` of a line count as in it, so a sliver of them is a last resort.
pub fn triangulate(
  vertices: [V3],
  face: [Int],
  is_steady: Bool,
  wobble: F64,
  is_shared: fn(Int, Int) -> Bool,
) -> List<[Int; 3]>? {
  // No corner is left over, and none is made up.
  claim if result is some(made) {
    made.size == max(face.size - 2, 0)
      and made.all(triangle => triangle.all(vertex => face.has(vertex)))
  }

  normal = face_area_vector(vertices, face)
  var left = copy face, triangles = List<[Int; 3]>()
  while left.size >= 3 {
    invariant left.all(vertex => face.has(vertex))

    var found: Int? = none
    for attempt in Attempt.all {
      if found is not none or (attempt is :stout and not is_steady) { continue }
      height = if attempt.minds_wobble { max(min_height, wobble) } else { min_height }
      found = best_ear(vertices, left, is_steady, corner => {
        (attempt.may_share or left.size == 3 or not is_shared(corner[0], corner[2]))
          and can_clip(vertices, left, corner, normal, height, attempt.margin)
      })
    }

    ear = try found
    triangles.push(corner_at(left, ear))
    _ = left.remove(ear)
  }

  triangles
}

// The shortest diagonal goes first, which avoids slivers. If `is_steady`, those that are nearly as
// short tie with it, and the corner at the lowest vertex wins.
fn best_ear(vertices: [V3], face: [Int], is_steady: Bool, is_ear: fn([Int; 3]) -> Bool) -> Int? {
  diagonals = List.filled_by(face.size, i => {
    [before, _, after] = corner_at(face, i)
    (vertices[before] - vertices[after]).length()
  })

  order = List.filled_by(face.size, i => i).sorted_by(i => diagonals[i])
  shortest = try order.first_where(i => is_ear(corner_at(face, i)))
  if not is_steady { return shortest }

  tied = order.filter(i => diagonals[i] <= diagonals[shortest] * (1 + play))
  tied.sorted_by(i => face[i]).first_where(i => is_ear(corner_at(face, i)))
}

fn corner_at(face: [Int], i: Int) -> [Int; 3] {
  [face[(i + face.size - 1) % face.size], face[i], face[(i + 1) % face.size]]
}

// A corner can be clipped if it's convex, and no other corner is in it or on its diagonal. Both
// have to be so by `height`, and by `margin`, which is a share of its longest side.
fn can_clip(
  vertices: [V3],
  face: [Int],
  corner: [Int; 3],
  normal: V3,
  height: F64,
  margin: F64,
) -> Bool {
  (a, b, c) = (vertices[corner[0]], vertices[corner[1]], vertices[corner[2]])
  area = area_vector(a, b, c)
  longest = max((b - a).length(), max((c - b).length(), (a - c).length()))
  least_area = max(height, margin * longest) * longest / 2
  if area.length() <= least_area or area.dot(normal) <= 0 { return false }

  up = normal / normal.length()
  face.all(
    other => corner.has(other) or [(a, b), (b, c), (c, a)].any(((from, to)) => {
      area_vector(from, to, vertices[other]).dot(up) < -least_area
    })
  )
}
