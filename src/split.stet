// Proposes cuts that divide a patch. A cut is a list of the patch's sides, none of them protected.
import graph { Network }
import ./patch { Patch }
import ./routes { to_cost }

// How far a dividing cut may stray from halfway, as a share of the distance between its seeds.
const leeway = 0.15

// Cuts across the middle of the patch's longest direction.
// `is_protected` has an item for each of the patch's triangles, here and below.
pub fn in_half(part: Patch, is_protected: [Bool]) -> List<Int>? {
  one_end = part.farthest_from([0])
  between(part, is_protected, one_end, part.farthest_from([one_end]))
}

// The shortest cut that parts two triangles and runs about halfway between them. There is none if
// they're in the same protected area.
pub fn between(part: Patch, is_protected: [Bool], first: Int, second: Int) -> List<Int>? {
  if first == second { return none }

  // A triangle that's clearly nearer one seed is merged into it, and a minimum cut parts the rest.
  (from_first, from_second) = (distances(part, first), distances(part, second))
  band = 2 * leeway * from_first[second]
  nodes = List.filled_by(part.triangles.size, triangle => {
    lead = from_second[triangle] - from_first[triangle]
    if is_protected[triangle] or lead.abs() <= band {
      triangle
    } else if lead > 0 {
      first
    } else {
      second
    }
  })

  sides = part.joined_sides((a, b) => nodes[a] != nodes[b])
  ends = sides.map(side => (nodes[side / 3], nodes[part.neighbor(side)]))
  capacities = sides.map(side => {
    if part.is_within(side, is_protected) { u32.max_value() } else { to_cost(part.length(side)) }
  })

  network = Network.undirected(nodes.size, ends) else panic("the nodes are triangles")
  is_with_first = network.max_flow(first, second, capacities).is_source_side
  cut = part.joined_sides((a, b) => is_with_first[nodes[a]] != is_with_first[nodes[b]])
  if cut.any(side => part.is_within(side, is_protected)) { none } else { cut }
}

// The cut that frees an area from the rest of the patch.
pub fn around(part: Patch, area: [Bool]) -> List<Int> {
  part.joined_sides((a, b) => area[a] != area[b])
}

fn distances(part: Patch, seed: Int) -> List<F64> {
  var all = List.filled(part.triangles.size, 0.0)
  for reach in part.spread([seed]) { all[reach.triangle] = reach.distance }
  all
}
