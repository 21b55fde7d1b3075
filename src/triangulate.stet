// Divides a face into triangles, by clipping one corner at a time.
import ./geometry { V3, area_vector }

// A triangle that's thinner than this, in millimeters, has no shape to preserve.
const min_height = 1e-6

// Returns none if the face has no area, or crosses itself too badly to be divided. `is_shared` says
// whether another face has both of two vertices. That face may join them too, so a diagonal between
// them is a last resort.
pub fn triangulate(
  vertices: [V3],
  face: [Int],
  is_shared: fn(Int, Int) -> Bool,
) -> List<[Int; 3]>? {
  // No corner is left over, and none is made up.
  claim if result is some(made) {
    made.size == max(face.size - 2, 0)
      and made.all(triangle => triangle.all(vertex => face.has(vertex)))
  }

  var normal = V3.zero()
  for i in 2..face.size {
    normal += area_vector(vertices[face[0]], vertices[face[i - 1]], vertices[face[i]])
  }

  var left = copy face, triangles = List<[Int; 3]>()
  while left.size >= 3 {
    // The shortest diagonal goes first, which avoids slivers.
    order = List.filled_by(left.size, i => i).sorted_by(i => {
      [before, _, after] = corner_at(left, i)
      (vertices[before] - vertices[after]).length()
    })

    unshared = order.first_where(i => {
      corner = corner_at(left, i)
      (left.size == 3 or not is_shared(corner[0], corner[2]))
        and can_clip(vertices, left, corner, normal)
    })

    ear = try (unshared
      else order.first_where(i => can_clip(vertices, left, corner_at(left, i), normal)))
    triangles.push(corner_at(left, ear))
    _ = left.remove(ear)
  }

  triangles
}

fn corner_at(face: [Int], i: Int) -> [Int; 3] {
  [face[(i + face.size - 1) % face.size], face[i], face[(i + 1) % face.size]]
}

// A corner can be clipped if it's convex, and no other corner is in it or on its diagonal.
fn can_clip(vertices: [V3], face: [Int], corner: [Int; 3], normal: V3) -> Bool {
  (a, b, c) = (vertices[corner[0]], vertices[corner[1]], vertices[corner[2]])
  area = area_vector(a, b, c)
  longest = max((b - a).length(), max((c - b).length(), (a - c).length()))
  least_area = min_height * longest / 2
  if area.length() <= least_area or area.dot(normal) <= 0 { return false }

  up = normal / normal.length()
  face.all(
    other => corner.has(other) or [(a, b), (b, c), (c, a)].any(((from, to)) => {
      area_vector(from, to, vertices[other]).dot(up) < -least_area
    })
  )
}
