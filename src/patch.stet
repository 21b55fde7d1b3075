// A part of the mesh that holds together once the cuts are made.
import graph { UnionFind }
import ./geometry { V3, area_vector }
import ./mesh { Mesh, next_side, sides_of }

// A patch numbers its own triangles and sides, as a mesh does. Its *points* are the mesh's
// vertices, except that a vertex on a cut has a point for each bank.
pub type Patch {
  pub readonly triangles: List<Int>,  // Their numbers in the mesh, in rising order.
  pub readonly points: List<V3>,
  pub readonly starts: List<Int>,   // For each side, the point where it starts.
  pub readonly across: List<Int?>,  // None for a side on the outline.
  pub readonly lips: List<Int>,     // The sides of the cuts that have this patch on both banks.
}
  claim @starts.size == 3 * @triangles.size and @across.size == @starts.size
  claim shares_ends(@across, @starts)

// Whether the two sides of each uncut edge have the same two ends.
spec fn shares_ends(across: [Int?], starts: [Int]) -> Bool {
  across.size == starts.size and starts.size % 3 == 0 and every side, mate in across {
    if mate is some(other) {
      0 <= other < starts.size
        and starts[side] == starts[next_side(other)]
        and starts[other] == starts[next_side(side)]
    }
  }
}

// Returns the patches that these triangles fall into. `is_cut` is asked about edges of the mesh.
pub fn divide(surface: Mesh, triangles: [Int], is_cut: fn(Int) -> Bool) -> List<Patch> {
  sorted = triangles.sorted()
  numbers = number(sorted)
  var joined = UnionFind()
  for index, triangle in sorted {
    for side in sides_of(triangle) {
      other = surface.across[side] else continue
      neighbor = numbers.get(other / 3) else continue
      if not is_cut(surface.edge(side)) { _ = joined.union(index, neighbor) }
    }
  }

  var groups = Map<Int, List<Int>>()
  for index, triangle in sorted { groups.get_or_insert(joined.find(index), []).push(triangle) }
  groups.map((_, group) => assemble(surface, group, is_cut))
}

fn number(triangles: [Int]) -> Map<Int, Int> {
  var numbers = Map<Int, Int>()
  for index, triangle in triangles { numbers[triangle] = index }
  numbers
}

fn assemble(surface: Mesh, triangles: [Int], is_cut: fn(Int) -> Bool) -> Patch {
  numbers = number(triangles)
  var across = List<Int?>.filled(3 * triangles.size, none), lips = List<Int>()
  for side in 0..across.size {
    in_mesh = surface.across[side_in_mesh(triangles, side)] else continue
    neighbor = numbers.get(in_mesh / 3) else continue
    if is_cut(surface.edge(in_mesh)) {
      lips.push(side)
    } else {
      across[side] = 3 * neighbor + in_mesh % 3
    }
  }

  // A set's root is its lowest member, so it gets its point first.
  roots = join_corners(across)
  var points = List<V3>(), starts = List<Int>()
  for side, root in roots {
    invariant starts.size == side and every done in 0..side { starts[done] == starts[roots[done]] }

    if root == side {
      points.push(surface.vertices[surface.starts[side_in_mesh(triangles, side)]])
    }

    starts.push(if root == side { points.size - 1 } else { starts[root] })
  }

  Patch { triangles: copy triangles, points, starts, across, lips }
}

// For each side, the lowest one that uncut edges make it share its start with.
fn join_corners(across: [Int?]) -> List<Int> {
  require across.size % 3 == 0
  require every mate in across {
    if mate is some(other) { 0 <= other < across.size }
  }

  claim shares_ends(across, result)
  claim every side, root in result { 0 <= root <= side and result[root] == root }

  var same_start = UnionFind()
  for side, mate in across {
    invariant every done in 0..side {
      if across[done] is some(other) {
        same_start.smallest_in_set(done) == same_start.smallest_in_set(next_side(other))
          and same_start.smallest_in_set(other) == same_start.smallest_in_set(next_side(done))
      }
    }

    other = mate else continue
    _ = same_start.union(side, next_side(other))
    _ = same_start.union(other, next_side(side))
  }

  same_start.labels(across.size)
}

fn side_in_mesh(triangles: [Int], side: Int) -> Int { 3 * triangles[side / 3] + side % 3 }

pub fn Patch.mesh_side(self, side: Int) -> Int { side_in_mesh(@triangles, side) }

pub fn Patch.end(self, side: Int) -> Int { @starts[next_side(side)] }

pub fn Patch.length(self, side: Int) -> F64 {
  (@points[@end(side)] - @points[@starts[side]]).length()
}

pub fn Patch.heading(self, side: Int) -> V3 {
  (@points[@end(side)] - @points[@starts[side]]) / @length(side)
}

pub fn Patch.total_length(self, sides: [Int]) -> F64 { sides.sum(side => @length(side)) }

// Picks a triangle's three items from a list that has one for each point.
pub fn Patch.corners<T: Plain>(self, triangle: Int, places: [T]) -> [T; 3] {
  [a, b, c] = sides_of(triangle)
  [places[@starts[a]], places[@starts[b]], places[@starts[c]]]
}

pub fn Patch.area(self, triangle: Int) -> F64 {
  [a, b, c] = @corners(triangle, @points)
  area_vector(a, b, c).length()
}

pub fn Patch.total_area(self) -> F64 {
  List.filled_by(@triangles.size, triangle => @area(triangle)).sum()
}

pub fn Patch.center(self, triangle: Int) -> V3 {
  [a, b, c] = @corners(triangle, @points)
  (a + b + c) / 3
}

pub fn Patch.neighbor(self, side: Int) -> Int {
  (@across[side] else panic("the side isn't on the outline")) / 3
}

// Whether a joined side has triangles of the area on both its banks.
pub fn Patch.is_within(self, side: Int, area: [Bool]) -> Bool {
  area[side / 3] and area[@neighbor(side)]
}

// One side of each uncut edge whose two triangles pass the test.
pub fn Patch.joined_sides(self, is_wanted: fn(Int, Int) -> Bool) -> List<Int> {
  var sides = List<Int>()
  for side, across in @across {
    if across is some(other) and side < other and is_wanted(side / 3, other / 3) {
      sides.push(side)
    }
  }

  sides
}

// The sides around the outside and around each hole, in order, with the patch on their left.
pub fn Patch.outlines(self) -> List<List<Int>> {
  var outlines = List<List<Int>>(), is_used = @across.map(other => other is not none)
  for first in 0..@across.size {
    var outline = List<Int>(), side = first
    while not is_used[side] {
      is_used[side] = true
      outline.push(side)
      side = next_side(side)
      while @across[side] is some(other) { side = next_side(other) }
    }

    if not outline.is_empty() { outlines.push(outline) }
  }

  outlines
}

// How a triangle is reached from the nearest seed: `entry` is its own side that's crossed last.
pub data Reach { triangle: Int, distance: F64, entry: Int? }

// Lists every triangle, nearest first, by walking from center to center.
pub fn Patch.spread(self, seeds: [Int]) -> List<Reach> {
  var reached = List<Reach>(), is_reached = List.filled(@triangles.size, false)
  var queue =
    Heap.of(seeds.map(triangle => Reach { triangle, distance: 0, entry: none }), is_nearer)
  while queue.pop(is_nearer) is some(reach) {
    if replace(edit is_reached[reach.triangle], true) { continue }
    reached.push(reach)
    for side in sides_of(reach.triangle) {
      entry = @across[side] else continue
      triangle = entry / 3
      if is_reached[triangle] { continue }
      distance = reach.distance + (@center(triangle) - @center(reach.triangle)).length()
      queue.push(Reach { triangle, distance, entry }, is_nearer)
    }
  }

  reached
}

fn is_nearer(a: Reach, b: Reach) -> Bool { a.distance < b.distance }

pub fn Patch.farthest_from(self, seeds: [Int]) -> Int {
  @spread(seeds).last()?.triangle else panic("there is a seed")
}
