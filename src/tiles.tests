import ./figure { Figure, plate }
import ./tiling { tiled }

fn texts(page: [Shape]) -> List<Label> {
  page.filter_map(shape => if shape is :label(label) { label } else { none })
}

// The middle of each gray line, so each cross is there twice.
fn crosses(page: [Shape]) -> List<V2> {
  page.filter_map(shape => {
    :line(:guide, ends) = shape else return none
    ends[0].mix(ends[1], 0.5).map(mm => mm.round_to(3))
  })
}

test "neighbors have two crosses at the same spots, and each other's numbers on that side" {
  tiles = tiled(plate(350, 500))
  pages = tiles.cells.map(cell => draw_tile(tiles, cell, 11))
  sides =
    pages.map(page => texts(page).map(label => (label.text, label.at.map(mm => mm.round_to(1)))))
  expect sides[0] == [("p. 12", v2(185, 133.5)), ("p. 13", v2(95, 5))]
  expect sides[3] == [("p. 12", v2(95, 262)), ("p. 13", v2(5, 133.5))]

  right = crosses(pages[0]).filter(at => at.x > 180).map(at => at - v2(180, 0))
  expect right.size == 4 and right == crosses(pages[1]).filter(at => at.x < 10)
  expect crosses(pages[0]).size == 8
}

test "a cross or a page's number makes way for a seam's number" {
  plain = tiled(plate(350, 240))
  page = draw_tile(plain, plain.cells[0], 1)
  low = plain.grid.box(plain.cells[0]).low
  numbers = [crosses(page)[0], crosses(page)[2], texts(page)[0].at].map(at => {
    Shape.label(Label { text: "12", at: low + at, height: 4.5 })
  })

  crowded = Tiling { ..plain, shown: Figure { ..plain.shown, shapes: numbers[..] } }
  moved = draw_tile(crowded, plain.cells[0], 1)
  for spot in crosses(moved) + [texts(moved)[0].at] {
    expect texts(moved)[1..].all(number => (number.at - spot).length() > 7)
  }
}

test "a page's number makes way for a line" {
  plain = tiled(plate(350, 240))
  middle = Extent.of(plain.shown.outermost).center()
  slit = Shape.line(:cut, [middle - v2(50, 0), middle + v2(50, 0)])
  crowded = Tiling { ..plain, shown: Figure { ..plain.shown, shapes: [slit] } }
  expect (texts(draw_tile(crowded, plain.cells[0], 1))[0].at.y - 267.0 / 2).abs() > 4
}
