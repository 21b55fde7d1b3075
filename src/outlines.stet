// The outlines of a flat piece, each of which has the piece to its left.
import ./geometry { V2 }

// `is_seam[r][i]` says whether the side that starts at `rings[r][i]` is part of a seam. If it
// isn't, it's on the model's rim.
pub data Outlines { rings: List<List<V2>>, is_seam: List<List<Bool>> }
