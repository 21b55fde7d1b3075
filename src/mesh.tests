import math { tau }
import random
import ./geometry { V3, v3 }
import ./marks
import ./obj
import ./pattern { Pattern }
import ./shapes { CornerCount, Kind }

fn read(text: Str) -> Mesh { Mesh(obj.parse(text)) }

fn Mesh.areas_from_above(self) -> List<F64> {
  List.filled_by(@triangle_count(), triangle => @area_vector(triangle).z)
}

test "repeated vertices are welded, so that only a real rim is open" {
  expect Mesh(shapes.ball(8, 4)).rim().size == 0
  expect Mesh(shapes.dome(8, 3)).rim().size == 8
  expect Mesh(shapes.tube(8, 2)).rim().size == 16
}

test "the two sides of an edge run opposite ways, however the faces were wound" (turned: List<u8>) {
  var shape = shapes.doughnut(5, 4)
  for face in turned { shape.faces[Int(face) % 20].reverse() }
  surface = Mesh(shape)
  for side, across in surface.across {
    other = across else panic("a doughnut has no rim")
    expect surface.across[other] == side and surface.starts[side] == surface.end(other)
  }
}

test "a stray face is turned to match the rest" {
  var shape = shapes.sheet(2)
  shape.faces[each(0..4)].reverse()
  expect Mesh(shape, scale: 2).areas_from_above() == List.filled(8, 200.0)
}

// A strip's faces are that many tenths of a millimeter wide.
type Tenths = Int where 1 <= it <= 9

test "the outside is the side that most of the area faces, or in a tie the earliest face" (
  drawn: List<(Tenths, Bool)>,
  seed: u64,
) {
  // Giving each face again, wound the other way, makes a tie.
  var strip = drawn.map(((width, is_up)) => (Int(width), is_up)) + [(1, seed % 2 == 0)]
  if each(false, true) { strip += strip.map(((width, is_up)) => (width, not is_up)) }
  var rng = random.new(seed), order = List.filled_by(strip.size, face => face)
  rng.shuffle(edit order)
  plate = shapes.grid(strip.size, 1, (x, y) => {
    v3(F64(strip[..x].sum(face => face.0)) / 10, F64(y), 0)
  })

  faces = order.map(face => {
    if strip[face].1 { copy plate.faces[face] } else { plate.faces[face].reversed() }
  })

  lead = strip.sum(((width, is_up)) => if is_up { width } else { -width })
  is_up = if lead == 0 { strip[order[0]].1 } else { lead > 0 }
  areas = Mesh(Model { ..plate, faces }, each(1.0, 25.4)).areas_from_above()
  expect areas.all(area => (area > 0) == is_up)
}

test "a concave face with corners in a line is covered exactly" {
  surface = read("v 0 0 0\nv 2 0 0\nv 4 0 0\nv 4 4 0\nv 2 1 0\nv 0 4 0\nf 1 2 3 4 5 6")
  areas = surface.areas_from_above()
  expect areas.size == 4 and areas.all(area => area > 0) and areas.sum() == 10
}

test "each face is covered by triangles that bear its number, or is counted as left out" (
  counts: List<CornerCount>,
) {
  corner_counts = counts.map(count => Int(count)) + [3]
  surface = Mesh(shapes.coins(corner_counts), scale: 2)
  expect surface.collapsed_faces == counts.count(count => count < 3)
  for face, count in corner_counts {
    own = surface.triangles().filter(triangle => surface.faces[triangle] == face)
    expect own.size == max(count - 2, 0)
    expect own.all(
      triangle => surface.corners(triangle).all(at => (at.x - F64(60 * face)).abs() < 21)
    )
    area = own.sum(triangle => surface.area_vector(triangle).z)
    expect area.is_near(200 * F64(count) * (tau / F64(count)).sin(), 1e-6)
  }
}

test "a tube and a ball are closed, though rounding leaves their ends a hair apart" {
  // The sine of a whole turn is 2e-16, and not 0.
  spin = shapes.grid(8, 4, (x, y) => v3((tau * F64(x) / 8).cos(), (tau * F64(x) / 8).sin(), F64(y)))
  expect Mesh(spin, scale: 50).rim().size == 16
  ball = spin.vertices.map(at => {
    v3(at.x, at.y, 0) * (tau * at.z / 8).sin() - v3(0, 0, (tau * at.z / 8).cos())
  })

  expect Mesh(Model { ..spin, vertices: ball }, scale: 50).rim().size == 0
}

test "rounding in the copies of a vertex doesn't change a model's rim" (kind: Kind, seed: u64) {
  var rng = random.new(seed), rounded = Model {}
  (shape, error) = (kind.model([u8.wrap(seed)]), each(1e-14, 1e-5, 5e-4))
  for face in shape.faces {
    rounded.faces.push(List.filled_by(face.size, i => rounded.vertices.size + i))
    for vertex in face {
      shift = v3(rng.float() - 0.5, rng.float() - 0.5, rng.float() - 0.5) * error
      rounded.vertices.push(shape.vertices[vertex] + shift * F64(rng.below(2)))
    }
  }

  (exact, surface) = (Mesh(shape), Mesh(rounded))
  expect surface.triangle_count() == exact.triangle_count()
    and surface.rim().size == exact.rim().size
}

// Flat faces that cover a square of 160 mm. Each is split with no regard to its neighbors, so many
// of them meet at a T.
fn patchwork(edit rng: random.Rng) -> List<List<V3>> {
  var faces: List<List<V3>> = [[v3(0, 0, 0), v3(160, 0, 0), v3(160, 160, 0), v3(0, 160, 0)]]
  for _ in 0..rng.below(14) {
    whole = faces.remove(rng.below(faces.size))
    (start, share) = (rng.below(whole.size), [0.25, 0.5, 0.6][rng.below(3)])
    faces += match whole[start..] + whole[..start] {
      [a, b, c] => [[a, a.mix(b, share), c], [a.mix(b, share), b, c]]
      [a, b, c, d] if rng.below(4) == 0 => [[a, b, c], [a, c, d]]
      [a, b, c, d] => {
        (near, far) = (a.mix(b, share), d.mix(c, share))
        [[a, near, far, d], [near, b, c, far]]
      }
      else => panic("a face has three or four corners")
    }
  }

  faces
}

test "faces whose edges meet are one surface, as if each listed every corner that it touches" (
  seed: u64,
) {
  var rng = random.new(seed), shape = Model {}
  (faces, error) = (patchwork(edit rng), each(0.0, 4e-6, 5e-4))
  for face in faces {
    corners = List.filled_by(face.size, i => shape.vertices.size + i)
    shape.faces.push(if rng.below(4) == 0 { corners.reversed() } else { corners })
    shape.vertices += face.map(at => at + v3(rng.float(), rng.float(), rng.float()) * error)
  }

  scale = each(1.0, 25.4)
  surface = Mesh(shapes.placed(shape, seed, scale, each(7, 13)), scale)
  expect surface.rim().sum(side => surface.length(side)).is_near(4 * 160, 0.01)

  var places = List<V3>()
  for at in faces.flat_map(face => copy face) {
    if places.all(other => (other - at).length() > 1e-9) { places.push(at) }
  }

  for index, face in faces {
    touched = places.count(at => any i, from in face {
      to = face[(i + 1) % face.size]
      (at - from).length() + (to - at).length() < (to - from).length() + 1e-10
    })

    expect surface.faces.count(own => own == index) == touched - 2
  }

  whole = Pattern(surface, marks.parse("", surface, Map()), 0.03)
  expect whole.is_ready() and whole.pieces.size == 1 and whole.edges.is_empty()
}

test "fine detail is kept where the surface has no crack" {
  expect Mesh(shapes.ball(8, 4), scale: 1e-6).triangle_count() == 48
}

test "vertices that are over a micrometer apart stay apart" {
  // The first is on the edge from 1 to 2, so its face meets the other at a T.
  (near, rim_size) = each(("0.0011 0 0", 5), ("0 0.0011 0", 6), ("0 0 0.0011", 6))
  surface = read("{points}v {near}\nf 1 2 3\nf 2 7 4")
  expect surface.welded[6] == 6 and surface.rim().size == rim_size
  expect read("{points}v -0 0 0\nf 1 2 3\nf 2 7 4").rim().size == 4
}

test "a face may be far from flat" {
  expect Mesh(shapes.crumpled(6, 20, 1)).triangle_count() == 72
}

test "two faces may meet along two edges" {
  ridge = read("v -10 0 0\nv 10 0 0\nv 0 30 0\nv 0 -30 0\nv 0 0 4\nf 1 5 2 3\nf 2 5 1 4")
  expect ridge.triangle_count() == 4 and ridge.rim().size == 4
}

test "a closed model stays closed when its edges are divided and bent" (seed: u64) {
  var rng = random.new(seed), shape = shapes.doughnut(7, 5)
  reach = each(1e-5, 0.05)
  for _ in 0..rng.below(30) {
    face = shape.faces[rng.below(shape.faces.size)]
    at = rng.below(face.size)
    (from, to) = (shape.vertices[face[at]], shape.vertices[face[(at + 1) % face.size]])
    bend = v3(rng.float(), rng.float(), rng.float()) * (to - from).length() * reach
    shape.vertices.push(from.mix(to, 0.5) + bend)
    for edit other in shape.faces {
      ends = List.filled_by(other.size, i => {
        (shape.vertices[other[i]], shape.vertices[other[(i + 1) % other.size]])
      })

      if ends.find_where(edge => edge == (from, to) or edge == (to, from)) is some(i) {
        other.insert(i + 1, shape.vertices.size - 1)
      }
    }
  }

  expect Mesh(shape).rim().size == 0
}

test "a repeated face is refused, from whichever corner and whichever way round" (
  count: CornerCount,
  start: u8,
  is_reversed: Bool,
) {
  var shape = shapes.coins([max(count, 3)])
  corners = shape.faces[0].size
  var again = List.filled_by(corners, i => (i + Int(start)) % corners)
  if is_reversed { again.reverse() }
  shape.faces.push(again)
  expect Mesh(shape) fails BadInput { message: "face 2 repeats face 1" }
}

test "a square that's given again from behind is refused" {
  expect read("v 0 0 0\nv 4 0 0\nv 4 4 0\nv 0 4 0\nf 1 2 3 4\nf 4 3 2 1") fails BadInput {
    message: "face 2 repeats face 1",
  }
}

const points = "v 0 0 0\nv 1 0 0\nv 0 1 0\nv 0 0 1\nv 1 2 3\nv 2 0 0\n"

expect read("{points}f 1 2 3\nf 1 2 2\nf 4 4 4").collapsed_faces == 2

test "what isn't a surface is refused" {
  (faces, message) = each(
    ("", "there are no triangles in it"),
    ("f 1 2 6", "face 1 has no area or crosses itself"),
    ("f 1 2 3\nf 3 2 1", "face 2 repeats face 1"),
    ("f 1 2 3\nf 1 2 4\nf 1 2 5", "more than two faces meet between vertices 1 and 2"),
    ("v 1e300 0 0", "vertex 7 is more than 20 m from the origin, so check the unit"),
    (
      "f 1 2 3\nf 2 3 4\nf 3 4 5\nf 4 5 1\nf 5 1 2",
      "the surface at face 4 twists, so that it has no outside",
    ),
  )
  expect read("{points}{faces}") fails BadInput { message }
}
