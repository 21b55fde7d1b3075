// The papers that a home printer takes, and the parts of a page.
import ./drawing { Shape, has_cut }
import ./geometry { V2, v2 }

// Each is upright.
pub table Paper | title: Str | width: F64 | height: F64 {
  a4            | "A4"       | 210        | 297
  a3            | "A3"       | 297        | 420
  letter        | "Letter"   | 215.9      | 279.4
}

const margin = 10.0  // Nothing is printed this near to an edge.
const footer_height = 10.0

pub const footer_corner = v2(margin, margin)
pub const frame_corner = v2(margin, margin + footer_height)

// The width and height of the part of a page that pieces appear in.
pub fn Paper.frame(self) -> V2 { v2(@width - margin, @height - margin) - frame_corner }

// Each part is measured from its own bottom left corner. Only what's inside the frame shows there.
pub data Page { framed: List<Shape>, footer: List<Shape> = [] }

pub spec fn Page.has_cut(self) -> Bool { has_cut(@framed) or has_cut(@footer) }

expect Paper.a4.frame() == v2(190, 267)
