// A way from one vertex to another that needn't follow edges, told by what it meets of the mesh. It
// may lie on the surface, as a thread does, or go straight across the holes of a flat plate.

// Where a way crosses an edge: how far the side's start and end are from its line.
pub data Crossing { side: Int, from_start: F64, from_end: F64 }

// `stops` are the vertices that it goes through.
pub data Way { length: F64, stops: List<Int> = [], crossings: List<Crossing> = [] }
