// Finds routes for cuts along the edges of a surface. A turn costs extra, since a zigzag is hard
// to cut and to glue, so the search runs over links and not over points.
import graph { Search, Step }
import ./geometry { V3 }

// One direction of an edge. It costs as much as if it were longer by `toll`.
pub data Link { from: Int, to: Int, side: Int, toll: F64 = 0 }

pub type Routes {
  pub readonly links: List<Link>,
  spans: List<V3>,           // For each link, the way from its start to its end.
  leaving: List<List<Int>>,  // For each point, the links that start there.
}

// The cheapest route that ends with this link comes through `previous`.
pub data Arrival { link: Int, previous: Int? }

// A right angle costs as much as this many edges.
const turn_cost = 1.5

pub fn Routes.new(points: [V3], take links: List<Link>) -> Routes {
  var leaving = List.filled(points.size, List<Int>())
  for index, link in links { leaving[link.from].push(index) }
  spans = links.map(link => points[link.to] - points[link.from])
  Routes { links, spans, leaving }
}

// Lists the links that routes reach, cheapest first, up to the first that reaches a goal.
pub fn Routes.explore(self, is_start: fn(Link) -> Bool, is_goal: fn(Int) -> Bool) -> List<Arrival> {
  var search = Search(@links.size), starts = List<Step>(), arrivals = List<Arrival>()
  for index, link in @links {
    if is_start(link) {
      starts.push(Step { to: index, cost: to_cost(@spans[index].length() + link.toll) })
    }
  }

  // allow(slow-guard): it looks once at each start, as the search does anyway.
  search.start(starts)
  while search.next() is some((link, _)) {
    previous = search.paths.last_step(link).map(((before, _)) => Int(before))
    arrivals.push(Arrival { link, previous })
    if is_goal(@links[link].to) { break }
    for onward in @leaving[@links[link].to] {
      if @links[onward].to == @links[link].from { continue }
      cost = step_cost(@spans[link], @spans[onward], @links[onward].toll)
      _ = search.relax(Step { to: onward, cost })
    }
  }

  arrivals
}

// The sides along the route that ends with the last of these arrivals, from its end to its start.
pub fn Routes.retrace(self, arrivals: [Arrival]) -> List<Int> {
  var sides = List<Int>(), wanted = arrivals.last()?.link
  for arrival in reverse arrivals {
    if arrival.link != wanted { continue }
    sides.push(@links[arrival.link].side)
    wanted = arrival.previous
  }

  sides
}

// The sides along the cheapest route from a start to a goal.
pub fn Routes.find(self, is_start: fn(Link) -> Bool, is_goal: fn(Int) -> Bool) -> List<Int>? {
  arrivals = @explore(is_start, is_goal)
  last = try arrivals.last()
  if is_goal(@links[last.link].to) { @retrace(arrivals) } else { none }
}

pub fn Routes.between(self, from: Int, to: Int) -> List<Int>? {
  @find(link => link.from == from, point => point == to)
}

fn step_cost(before: V3, after: V3, toll: F64) -> u32 {
  turn = 1 - before.dot(after) / (before.length() * after.length())
  to_cost(after.length() + turn_cost * turn * min(before.length(), after.length()) + toll)
}

// The graph library counts in whole numbers, so a cost is in micrometers, and never zero.
pub fn to_cost(length: F64) -> u32 {
  u32((1000 * length).ceil().to_int() else panic("a mesh's lengths are finite"))
}
