// A piece as it's printed, before it has a place on any paper.
import math { pi, tau }
import ./drawing { Drawing, Label, Shape }
import ./geometry { V2, direction, v2 }
import ./polygon { Extent, turned }

const least_padding = 3.0  // Enough for a notch that sticks out of a sliver.
const caption_height = 3.0

// At the nearest turn that's tried, a piece is at most this much wider or taller than at any other.
// With the padding and the caption, that's within the 20 mm that a piece may need to spare.
const turning_error = 3.0

pub data Figure {
  shapes: List<Shape>,
  cover: List<List<V2>>,  // Rings round the paper that the piece and its allowance take up.
  outermost: List<V2>,    // The box around these holds all of the piece's lines.
  overhang: F64 = 0,      // No number reaches more than this beyond that box.
  caption: Label,
}

// The piece with its caption below it.
pub fn Figure.captioned(self, padding: F64 = least_padding) -> Drawing {
  extent = Extent.of(@outermost)
  shift = v2(padding, padding + caption_height) - extent.low
  caption = Label { ..@caption, at: v2(padding, 2) }
  shapes = @shapes.map(shape => shape.moved(shift)) + [Shape.label(caption)]
  Drawing { span: span_for(extent.span(), caption, padding), shapes }
}

// The paper that a piece of some width and height takes, with its caption.
fn span_for(piece: V2, caption: Label, padding: F64 = least_padding) -> V2 {
  v2(
    max(piece.x, caption.reserved_width()) + 2 * padding,
    piece.y + (padding + caption_height) + padding,
  )
}

// The turn, by a whole number of degrees, at which a piece and its caption take the least paper.
pub fn turn_for_least_paper(outermost: [V2], caption: Label) -> V2 {
  List.filled_by(180, degrees => direction(F64(degrees).to_radians())).min_by(turn => {
    span = span_for(Extent.of(turned(outermost, turn)).span(), caption)
    span.x * span.y
  }) else panic("there are turns to choose from")
}

// A page shows nothing beyond its frame, so there the padding has to hold the numbers too.
pub fn Figure.padding(self) -> F64 { max(least_padding, @overhang) }

// For a piece that folds over, which may have rims that aren't drawn, and lines that are far apart
// with no ring round them. It takes up only what's drawn, and a thread through all of that, there
// and back, keeps its pages joined.
pub fn Figure.as_drawn(take self) -> Figure {
  thread = @shapes.flat_map(shape => match shape {
    :line(_, points) | :ring(_, points) | :fill(_, points) => copy points
    :label(label) => {
      // The padding makes up for the corners that a ring of 16 cuts.
      radius = label.printed_box().span().length() / 2
      List.filled_by(16, i => label.at + direction(tau * F64(i) / 16) * radius)
    }
  })

  if thread.is_empty() { return self }
  @cover.push(thread + thread.reversed())
  Figure { ..self, outermost: thread, overhang: 0 }
}

pub fn Figure.turned(self, turn: V2) -> Figure {
  shapes = @shapes.map(shape => shape.turned(turn))
  cover = @cover.map(ring => turned(ring, turn))
  Figure { ..self, shapes, cover, outermost: turned(@outermost, turn) }
}

// A way to turn a piece, and the paper that it then takes.
pub data Pose { turn: V2, span: V2 }

pub fn Pose.area(self) -> F64 { @span.x * @span.y }

// The poses through half a circle. A longer piece has more, since a degree moves its ends farther.
pub fn Figure.poses(self) -> List<Pose> {
  sweep = Extent.of(@outermost).span().length() * pi / 180
  per_degree = 1 + ((sweep / (2 * turning_error)).floor().to_int() else panic("a piece has a size"))
  List.filled_by(180 * per_degree, step => {
    turn = direction((F64(step) / F64(per_degree)).to_radians())
    Pose { turn, span: span_for(Extent.of(turned(@outermost, turn)).span(), @caption, @padding()) }
  })
}
