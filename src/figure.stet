// A piece as it's printed, before it has a place on any paper.
import ./drawing { Drawing, Label, Shape }
import ./geometry { V2, v2 }
import ./polygon { Extent }

pub const padding = 3.0  // Enough for a notch that sticks out of a sliver.
const caption_height = 3.0

// The box around `outermost` holds all of the piece's outlines, with their allowances.
pub data Figure { shapes: List<Shape>, outermost: List<V2>, caption: Label }

// The piece with its caption below it.
pub fn Figure.captioned(self) -> Drawing {
  extent = Extent.of(@outermost)
  shift = v2(padding, padding + caption_height) - extent.low
  caption = Label { ..@caption, at: v2(padding, 2) }
  shapes = @shapes.map(shape => shape.moved(shift)) + [Shape.label(caption)]
  Drawing { span: span_for(extent.span(), caption), shapes }
}

// The paper that a piece of some width and height takes, with its caption.
pub fn span_for(piece: V2, caption: Label) -> V2 {
  v2(max(piece.x, caption.width()) + 2 * padding, piece.y + (padding + caption_height) + padding)
}
