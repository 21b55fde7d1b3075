// Points on the model and on paper. Every length is in millimeters.
import vectors

pub type V2 = vectors.Vec2<F64>
pub type V3 = vectors.Vec3<F64>

pub fn v2(x: F64, y: F64) -> V2 { V2 { x, y } }

pub fn v3(x: F64, y: F64, z: F64) -> V3 { V3 { x, y, z } }

// The unit vector at an angle from the x axis, in radians.
pub fn direction(angle: F64) -> V2 { v2(angle.cos(), angle.sin()) }

// Points out of the side from which the corners run counterclockwise. Its length is the area.
pub fn area_vector(a: V3, b: V3, c: V3) -> V3 { (b - a).cross(c - a) * 0.5 }

// The same, for a face with any number of corners.
pub fn face_area_vector(vertices: [V3], face: [Int]) -> V3 {
  var total = V3.zero()
  for i in 2..face.size {
    total += area_vector(vertices[face[0]], vertices[face[i - 1]], vertices[face[i]])
  }

  total
}

pub fn distance_to_segment(point: V3, from: V3, to: V3) -> F64 {
  along = ((point - from).dot(to - from) / (to - from).length_squared()).clamp(0, 1)
  (from.mix(to, along) - point).length()
}

pub fn distance_to_triangle(point: V3, corners: [V3; 3]) -> F64 {
  [a, b, c] = corners
  normal = area_vector(a, b, c)
  var nearest = F64.infinity(), is_over_it = true
  for (from, to) in [(a, b), (b, c), (c, a)] {
    if area_vector(from, to, point).dot(normal) < 0 { is_over_it = false }
    nearest = min(nearest, distance_to_segment(point, from, to))
  }

  if is_over_it { (point - a).dot(normal).abs() / normal.length() } else { nearest }
}

test "the nearest part of a triangle may be its face, an edge or a corner" {
  corners = [v3(0, 0, 0), v3(10, 0, 0), v3(0, 10, 0)]
  expect distance_to_triangle(each(v3(2, 2, -5), v3(5, -3, 4), v3(13, -4, 0)), corners) == 5
}
