import ./figure { plate }
import ./shapes
import ./stencil { figure_of }

const a4 = v2(190, 267)

pub fn tiled(shown: Figure) -> Tiling { Tiling.of(0, shown, shown.poses(), a4) }

fn places(tiles: Tiling) -> List<(Int, Int)> { tiles.cells.map(cell => (cell.row, cell.column)) }

test "frames overlap by 10 mm, and go row by row from the top left" {
  tiles = tiled(plate(350, 500, 2))
  expect places(tiles) == [(0, 0), (0, 1), (1, 0), (1, 1)]
  boxes = tiles.cells.map(cell => tiles.grid.box(cell))
  expect boxes.map(box => (box.low - boxes[0].low).map(mm => mm.round()))
    == [v2(0, 0), v2(180, 0), v2(0, -257), v2(180, -257)]
}

type Count = Int where 1 <= it <= 20

test "a plate with 20 mm to spare in a grid takes no more" (
  columns: Count,
  rows: Count,
  angle: u8,
) {
  tiles = tiled(plate(F64(180 * columns + 10 - 20), F64(257 * rows + 10 - 20), F64(angle)))
  expect tiles.cells.size <= columns * rows
  expect tiles.shown.outermost.all(at => tiles.cells.any(cell => tiles.grid.box(cell).has(at)))
}

test "a page that's wholly inside a piece is kept, and one in a hole is left out" {
  solid = plate(520, 750)
  hole: List<V2> = [v2(20, 20), v2(20, 730), v2(500, 730), v2(500, 20)]
  expect tiled(solid).cells.size == 9
  border = tiled(Figure { ..solid, cover: solid.cover + [hole] })
  expect border.cells.size == 8 and not places(border).has((1, 1))
}

test "the pages of a piece that folds over are joined, though its outlines are far apart" {
  tube = shapes.grid(4, 8, (x, y) => shapes.around(x, 4, 10, F64(150 * y)))
  whole = shapes.pattern_of(tube, "protect faces 1-32")
  tiles = tiled(figure_of(whole, 0, 0).as_drawn())
  expect whole.pieces[0].verdict is :flips
  expect tiles.cells.size > 2 and tiles.cells.size == tiles.grid.cell_count()

  // With an allowance, only one of its rims is drawn.
  expect tiled(figure_of(whole, 0, 5).as_drawn()).cells.size == 1
}

test "a number is whole in some frame, wherever it is and however long" {
  number = each("7", "123", "1234", "12345")
  labels =
    List.filled_by(800, i => Label { text: number, at: v2(140 + F64(i) / 20, 50), height: 4.5 })
  tiles = tiled(Figure { ..plate(320, 240), shapes: labels.map(label => Shape.label(label)) })
  expect places(tiles) == [(0, 0), (0, 1)]
  for i, shape in tiles.shown.shapes {
    :label(label) = shape else panic("they're all labels")
    half = v2(0.556 * F64(number.size), 1) * 4.5 / 2
    expect tiles.cells.any(cell => {
      tiles.grid.box(cell).has(label.at - half) and tiles.grid.box(cell).has(label.at + half)
    })

    expect (label.at - labels[i].at).length() <= max(2 * half.x - 9.59, 0)
  }
}
