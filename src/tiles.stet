// Draws the pages of a divided piece, with what she needs to trim them and tape them together.
import ./cropping { crop }
import ./drawing { Label, Pen, Shape, gray }
import ./geometry { V2, v2 }
import ./polygon { Extent }
import ./tiling { Cell, Tiling, overlap }

const cross_arm = 3.0
const mark_room = 8.5  // Enough for "p. 499".
const tries = 20

// What's in the frame of one of the tiling's cells. `first_page` is the number of the first cell's.
pub fn draw_tile(tiles: Tiling, cell: Cell, first_page: Int) -> List<Shape> {
  claim if result.any(shape => shape.is_to_cut()) {
    tiles.shown.shapes.any(shape => shape.is_to_cut())
  }

  box = tiles.grid.box(cell)
  var guides: List<Shape> = [trim_line(box)]
  for i, other in tiles.cells {
    if (other.row - cell.row).abs() + (other.column - cell.column).abs() == 1 {
      guides += joint(box.overlap(tiles.grid.box(other)), first_page + i, tiles.shown.shapes)
    }
  }

  crop(guides, box) + crop(tiles.shown.shapes, box)
}

// Its outer edge is the frame's, so none of it is in the margin.
fn trim_line(frame: Extent) -> Shape {
  :ring(
    :guide,
    Extent.around(frame.center(), frame.span().map(mm => mm - Pen.guide.width)).corners(),
  )
}

// The marks in the strip that two pages share: a cross near each end, and the other page's number.
// The crosses depend on nothing that differs between the two.
fn joint(strip: Extent, other_page: Int, shapes: [Shape]) -> List<Shape> {
  near = crop(shapes, strip).map(shape => shape.moved(strip.low))
  half = (strip.span() - v2(overlap, overlap)) / 2
  (start, end) = (strip.center() - half, strip.center() + half)

  // The very ends of the strip are on two more pages.
  crosses = [(0.07, 0.27), (0.93, 0.73)].flat_map(((from, to)) => {
    cross(clear_spot(start.mix(end, from), start.mix(end, to), near))
  })

  at = clear_spot(strip.center(), start.mix(end, 0.35), near)
  crosses + [Shape.label(Label { text: "p. {other_page}", at, height: 3, color: gray })]
}

// The first spot along a line that's clear of the piece's labels, and if possible of its lines.
fn clear_spot(from: V2, to: V2, shapes: [Shape]) -> V2 {
  spots = List.filled_by(tries, step => from.mix(to, F64(step) / F64(tries - 1)))
  best = spots.min_by(spot => {
    there = crop(shapes, Extent.around(spot, v2(mark_room, mark_room)))
    (there.any(shape => shape is :label(_)), not there.is_empty())
  })

  best else panic("there are spots to choose from")
}

fn cross(center: V2) -> List<Shape> {
  [v2(cross_arm, 0), v2(0, cross_arm)].map(arm => Shape.line(:guide, [center - arm, center + arm]))
}
