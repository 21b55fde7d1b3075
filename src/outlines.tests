pub fn all_seams(rings: [List<V2>]) -> Outlines {
  Outlines { rings: copy rings, is_seam: rings.map(ring => List.filled(ring.size, true)) }
}
