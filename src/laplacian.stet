// Solves for the positions at which a connected network of springs balances given forces, by a
// sparse LDL' factorization in nested dissection order.
import graph { Graph }
import ./geometry { V2 }

pub data Spring { a: Int, b: Int, stiffness: F64 }

data Entry { row: Int, value: F64 }

pub type Laplacian {
  order: List<Int>,            // The nodes, in the order in which they're eliminated.
  columns: List<List<Entry>>,  // L, below its diagonal.
  pivots: List<F64>,           // D.
}

pub fn Laplacian.new(node_count: Size, springs: [Spring]) -> Laplacian {
  require node_count > 0

  edges = springs.map(spring => (spring.a, spring.b)) + springs.map(spring => (spring.b, spring.a))
  order = dissect(Graph.from_edges(node_count, edges) else panic("springs join known nodes"))
  var rank = List.filled(node_count, 0)
  for position, node in order { rank[node] = position }

  var above = List.filled(node_count, List<Entry>()), pivots = List.filled(node_count, 0.0)
  for spring in springs {
    (a, b) = (rank[spring.a], rank[spring.b])
    above[max(a, b)].push(Entry { row: min(a, b), value: -spring.stiffness })
    pivots[a] += spring.stiffness
    pivots[b] += spring.stiffness
  }

  // The whole network could slide, so one more spring ties a node to the origin.
  pivots[node_count - 1] += 1
  var system = Laplacian { order, columns: List.filled(node_count, List<Entry>()), pivots }
  system.factor(above)
  system
}

// Works out L a row at a time. A row's entries are found by climbing the elimination tree.
fn Laplacian.factor(edit self, above: [List<Entry>]) {
  var row_values = List.filled(above.size, 0.0), last_row = List.filled(above.size, -1)
  var pending = List<Int>()
  for row, entries in above {
    for entry in entries {
      row_values[entry.row] += entry.value
      climb_start = pending.size
      var column = entry.row
      while last_row[column] != row {
        last_row[column] = row
        pending.push(column)
        column = @columns[column].first()?.row else break  // This is its parent in the tree.
      }

      pending[climb_start..].reverse()
    }

    while pending.pop() is some(column) {
      value = replace(edit row_values[column], 0)
      for entry in @columns[column] { row_values[entry.row] -= entry.value * value }
      multiple = value / @pivots[column]
      @pivots[row] -= multiple * value
      @columns[column].push(Entry { row, value: multiple })
    }
  }
}

// The forces have to add up to zero.
pub fn Laplacian.solve(self, forces: [V2]) -> List<V2> {
  var values = @order.map(node => forces[node])
  for column, entries in @columns {
    value = values[column]
    for entry in entries { values[entry.row] -= value * entry.value }
  }

  var positions = List.filled(values.size, V2.zero())
  for column, entries in reverse @columns {
    var value = values[column] / @pivots[column]
    for entry in entries { value -= values[entry.row] * entry.value }
    values[column] = value
    positions[@order[column]] = value
  }

  positions
}

// Orders the nodes so that a band that divides the network comes after the parts that it divides,
// which keeps L sparse. Each band is the middle layer of a breadth-first search.
fn dissect(network: Graph) -> List<Int> {
  var order = List<Int>(), is_taken = List.filled(network.node_count, false)
  for seed in 0..network.node_count {
    while not is_taken[seed] {
      from_seed = search(network, seed, edit is_taken)
      reached = search(network, from_seed[from_seed.size - 1].node, edit is_taken)
      middle = reached[reached.size / 2].layer
      for visit in reached {
        if visit.layer != middle and reached.size > 8 { continue }
        is_taken[visit.node] = true
        order.push(visit.node)
      }
    }
  }

  order.reversed()
}

data Visit { node: Int, layer: Int }

// Visits what `start` reaches through nodes that aren't taken, and leaves `is_taken` as it was.
fn search(network: Graph, start: Int, edit is_taken: [Bool]) -> List<Visit> {
  var visits: List<Visit> = [Visit { node: start, layer: 0 }], done = 0
  is_taken[start] = true
  while done < visits.size {
    visit = visits[done]
    done += 1
    for next in network.successors(visit.node) {
      if replace(edit is_taken[next], true) { continue }
      visits.push(Visit { node: next, layer: visit.layer + 1 })
    }
  }

  for visit in visits { is_taken[visit.node] = false }
  visits
}
