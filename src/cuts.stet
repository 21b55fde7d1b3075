// Which edges of a mesh are cut. All cutting goes through this type, so whatever the planner
// tries, it can neither cut a protected edge nor close a seam that the maker marked.
import ./mesh { Mesh }

pub type EdgeState =
  | protected  // inside a protected area
  | whole
  | marked  // cut because the maker asked
  | added   // cut because the material needs it

// `states` is indexed by edge.
pub type Cuts { pub readonly is_protected: List<Bool>, pub readonly states: List<EdgeState> }
  claim every method { keeps_marks(old self, self) }

pub spec fn keeps_marks(before: Cuts, after: Cuts) -> Bool {
  after.is_protected == before.is_protected
    and after.states.size == before.states.size
    and every edge, state in before.states {
      if state is :protected | :marked { after.states[edge] == state }
    }
}

// `is_protected` has an item for each triangle.
pub fn Cuts.new(surface: Mesh, is_protected: [Bool]) -> Cuts {
  claim result.is_protected == is_protected, result.states.size == surface.across.size
  claim every side, state in result.states {
    state == if is_inside(surface, is_protected, side) { EdgeState.protected } else { :whole }
  }

  var states = List<EdgeState>()
  for side in 0..surface.across.size {
    states.push(if is_inside(surface, is_protected, side) { :protected } else { :whole })
  }

  Cuts { is_protected: copy is_protected, states }
}

// Whether the triangles on both sides of an edge are in the area.
pub fn is_inside(surface: Mesh, area: [Bool], side: Int) -> Bool {
  other = surface.across[side] else return false
  area.get(side / 3) == true and area.get(other / 3) == true
}

pub fn Cuts.is_cut(self, edge: Int) -> Bool { @states[edge] is :marked | :added }

// Returns false, and cuts nothing, if the edge is protected.
pub fn Cuts.mark(edit self, edge: Int) -> Bool {
  claim result == ((old @states)[edge] != :protected)
  claim if result { @states[edge] == :marked }

  if @states[edge] is :protected { return false }
  @states[edge] = :marked
  true
}

pub fn Cuts.add(edit self, edge: Int) {
  require @states[edge] is :whole

  @states[edge] = :added
}

pub fn Cuts.close(edit self, edge: Int) {
  require @states[edge] is :added

  @states[edge] = :whole
}
