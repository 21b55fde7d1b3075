// Divides a large piece over a grid of frames, in which neighbors overlap.
import ./cropping { reaches }
import ./drawing { Label, Shape, has_cut }
import ./figure { Figure, Pose }
import ./geometry { V2, v2 }
import ./polygon { Extent }

pub const overlap = 10.0
const clearance = 0.2  // Between a seam's number and the edge of a frame that shows it whole.

// Both count from the top left.
pub data Cell { row: Int, column: Int }

// `corner` is its top left, on the piece's figure.
pub data Grid { frame: V2, corner: V2, rows: Int, columns: Int }

// `cells` are those that have a part of the piece, row by row. Each is a page.
pub data Tiling { piece: Int, shown: Figure, grid: Grid, cells: List<Cell> }

// The piece goes in the middle of the smallest grid that holds it in any of its poses.
pub fn Tiling.of(piece: Int, original: Figure, poses: [Pose], frame: V2) -> Tiling {
  claim result.piece == piece
  claim if has_cut(result.shown.shapes) { has_cut(original.shapes) }

  best = poses.min_by(pose => (Grid.holding(pose.span, frame).cell_count(), pose.area()))
    else panic("there are poses to choose from")
  var shown = original.turned(best.turn), grid = Grid.holding(best.span, frame)
  grid.corner = Extent.of(shown.outermost).center() + grid.span().times(v2(-0.5, 0.5))
  shown.shapes = shown.shapes.map(shape => grid.keep_readable(shape))

  // A page whose only part is in an overlap is kept. It may be all that joins two others.
  cells = List
    .filled_by(grid.cell_count(), i => Cell { row: i / grid.columns, column: i % grid.columns })
    .filter(cell => reaches(shown.cover, grid.box(cell)))
  Tiling { piece, shown, grid, cells }
}

fn Grid.holding(span: V2, frame: V2) -> Grid {
  (rows, columns) = (count_frames(span.y, frame.y), count_frames(span.x, frame.x))
  Grid { frame, corner: V2.zero(), rows, columns }
}

fn count_frames(length: F64, frame: F64) -> Int {
  more = (max(length - frame, 0) / (frame - overlap)).ceil()
  1 + (more.to_int() else panic("a piece has a size"))
}

fn Grid.cell_count(self) -> Int { @rows * @columns }

// From one frame to the next.
pub fn Grid.stride(self) -> V2 { @frame - v2(overlap, overlap) }

pub fn Grid.span(self) -> V2 {
  @frame + @stride().times(v2(F64(@columns - 1), F64(@rows - 1)))
}

// The part of the figure that a cell's frame shows.
pub fn Grid.box(self, cell: Cell) -> Extent {
  low = @corner + @stride().times(v2(F64(cell.column), -F64(cell.row))) - v2(0, @frame.y)
  Extent { low, high: low + @frame }
}

// A number of four digits can be wider than an overlap, and so be cut short on both sides of it.
// Such a one is moved left until it's whole.
fn Grid.keep_readable(self, shape: Shape) -> Shape {
  :label(label) = shape else return shape
  if label.text.to_int() is none { return shape }

  text = label.printed_box()
  column = ((text.low.x - clearance - @corner.x) / @stride().x).floor()
  excess = text.high.x + clearance - (@corner.x + column * @stride().x + @frame.x)
  shape.moved(v2(-max(excess, 0), 0))
}
