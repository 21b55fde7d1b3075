// Chooses the edges that a marked seam follows from one of its points to the next.
//
// A seam keeps to the *direct way*, which is the straight line on a flat plate, and otherwise the
// shortest way over the surface. Edges seldom lie just there, so it takes the first of these:
// 1. A straight row of edges that's hardly longer than the direct way.
// 2. The rim, if that leads there beside the direct way, and is shorter than the steps would be.
// 3. Steps beside the direct way, which are short, have few turns and keep off the rim.
import graph { UnionFind }
import ./geometry { V3 }
import ./mesh { Mesh, sides_of }
import ./plate
import ./routes { Link, Routes }
import ./thread
import ./way { Way }
import ./weld { max_crack }

// A route along the rim cuts nothing, and one that touches it cuts off a piece. These tolls are
// longer than any edge, so that it does either only where it has to. Following the rim costs less
// than touching it twice, or a seam would zigzag across a narrow strip.
const toll_to_touch_rim = 100_000.0
const toll_to_follow_rim = 150_000.0

// A row of edges is straight if it veers by less than this, in radians, and is as good as the
// direct way if it's longer by less than this share.
const max_veer = 0.05
const max_detour = 0.02

// A file's rounding changes a route's length by less than this share of it.
const play = 1e-4

pub type Courses { surface: read Mesh, rim: Set<Int>, everywhere: Routes }

// The vertices beside a direct way, and the links between them.
data Corridor { vertices: Set<Int>, links: List<Link> }

pub fn Courses.new(surface: Mesh) -> Courses {
  var links = List<Link>()
  for side, across in surface.across {
    (from, to) = (surface.starts[side], surface.end(side))
    links.push(Link { from, to, side })
    if across is none { links.push(Link { from: to, to: from, side }) }
  }

  rim = Set.of(surface.rim().map(side => surface.starts[side]))
  Courses { surface, rim, everywhere: Routes(surface.vertices, links) }
}

// The sides from one vertex to another, or none if no edges lead there. Some may be on the rim, and
// there's a gap where they cross a hole in a flat plate.
pub fn Courses.between(self, from: Int, to: Int) -> List<Int>? {
  // The only row that's tried is the route that costs least in length and turns.
  cheapest = try @everywhere.between(from, to)

  // One edge is a straight row, and no way is shorter. That saves the search for the direct way.
  if cheapest.size == 1 { return cheapest }

  direct = @direct_way(from, to)
  if @is_straight_row(cheapest, to, direct) { return cheapest }

  corridor = @corridor_beside(direct)
  steps = @steps_through(corridor, from, to)
  @shorter_by_rim(corridor, from, to, steps) else steps
}

fn Courses.direct_way(self, from: Int, to: Int) -> Way {
  plate.straight_line(@surface, from, to)
    else thread.shortest_way(@surface, from, to)
    else panic("edges lead there")
}

fn Courses.length(self, sides: [Int]) -> F64 { sides.sum(side => @surface.length(side)) }

// A row of edges over a helmet's crown is a better seam than steps beside it, though a way between
// the rows may be a little shorter. The row's first side is at `start`.
fn Courses.is_straight_row(self, sides: [Int], start: Int, direct: Way) -> Bool {
  @length(sides) <= (1 + max_detour) * direct.length and @keeps_heading(sides, start)
}

// A route that keeps its heading may still rise and fall with the surface.
fn Courses.keeps_heading(self, sides: [Int], start: Int) -> Bool {
  var at = start, headings = List<V3>(), veer = 0.0
  for i, side in sides {
    next = if @surface.starts[side] == at { @surface.end(side) } else { @surface.starts[side] }
    headings.push((@surface.vertices[next] - @surface.vertices[at]).normalize_or_zero())
    at = next
    if i == 0 { continue }

    up = (@facing(sides[i - 1]) + @facing(side)).normalize_or_zero()
    veer += headings[i - 1].cross(headings[i]).dot(up).atan2(headings[i - 1].dot(headings[i]).abs())
    if veer.abs() >= max_veer { return false }
  }

  true
}

// Midway between the ways that an edge's triangles face.
fn Courses.facing(self, side: Int) -> V3 {
  other = @surface.across[side] else side
  @surface.area_vector(side / 3).normalize_or_zero()
    + @surface.area_vector(other / 3).normalize_or_zero()
}

// The vertices that a seam may go through: those that the direct way does, and the ends of the
// edges that it crosses. An end has to be as near as its triangle's middle side is long, which
// on a plate of squares is one square. The nearer end always is, so only a hole breaks their chain.
fn Courses.corridor_beside(self, direct: Way) -> Corridor {
  var near = Set.of(direct.stops)
  for crossing in direct.crossings {
    side = crossing.side
    nearer = min(crossing.from_start, crossing.from_end)
    lengths = sides_of(side / 3).map(own => @surface.length(own)).sorted_by(length => length)
    reach = if nearer <= max_crack { max_crack } else { max(nearer, lengths[1]) }
    if crossing.from_start <= reach { near.add(@surface.starts[side]) }
    if crossing.from_end <= reach { near.add(@surface.end(side)) }
  }

  links = @everywhere.links.filter(link => near.has(link.from) and near.has(link.to))
  Corridor { vertices: near, links }
}

// The direct way can shave a rim that curves, and that's no reason to take longer steps inside it.
// Returns none unless a route along the corridor's rim is shorter than those steps.
fn Courses.shorter_by_rim(
  self,
  corridor: Corridor,
  from: Int,
  to: Int,
  steps: [Int],
) -> List<Int>? {
  links = corridor.links.filter(link => @surface.is_on_rim(link.side))
  sides = try Routes(@surface.vertices, links).between(from, to)
  if @length(sides) < (1 - play) * @length(steps) { sides } else { none }
}

// Holes can break a corridor into several chains of vertices. Each gets a route of its own.
fn Courses.steps_through(self, corridor: Corridor, from: Int, to: Int) -> List<Int> {
  var joined = UnionFind(), chains = Map<Int, List<Int>>(), sides = List<Int>()
  for link in corridor.links { _ = joined.union(link.from, link.to) }
  for vertex in corridor.vertices { chains.get_or_insert(joined.find(vertex), []).push(vertex) }

  tolled = corridor.links.map(link => Link { ..link, toll: @toll(link) })
  network = Routes(@surface.vertices, tolled)
  for _, chain in chains {
    (first, last) = (@end_toward(from, chain), @end_toward(to, chain))
    if first == last { continue }
    sides += network.between(first, last) else panic("a chain is connected")
  }

  sides
}

// A chain ends at one of the seam's points, or else on the rim, as near to that point as it can.
fn Courses.end_toward(self, point: Int, chain: [Int]) -> Int {
  chain.min_by(vertex => {
    can_end = vertex == point or @rim.has(vertex)
    (not can_end, (@surface.vertices[vertex] - @surface.vertices[point]).length())
  }) else panic("a chain has a vertex")
}

fn Courses.toll(self, link: Link) -> F64 {
  if @surface.is_on_rim(link.side) { return toll_to_follow_rim }
  if @rim.has(link.to) { toll_to_touch_rim } else { 0 }
}
