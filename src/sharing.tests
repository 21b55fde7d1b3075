import ./figure { plate }
import ./geometry { v2 }

const a4 = v2(190, 267)

fn small(piece: Int, width: F64, height: F64) -> Small? {
  shown = plate(width, height, 1)
  Small.of(piece, shown, shown.poses(), a4)
}

fn pieces_on_sheets(sizes: [(F64, F64)]) -> List<List<Int>> {
  smalls = List.filled_by(sizes.size, i => small(i, sizes[i].0, sizes[i].1) else panic("it fits"))
  share(smalls, a4).map(sheet => sheet.pieces)
}

test "a piece is small if it fits at any turn, even corner to corner" {
  expect small(0, 247, 170) is not none and small(0, 280, 10) is not none
  expect small(0, 200, 200) is none and small(0, 330, 10) is none
}

test "pieces lie down or stand up, to share a page" {
  expect pieces_on_sheets([(170, 110), (170, 110)]) == [[0, 1]]
  expect pieces_on_sheets([(175, 85), (175, 85)]) == [[0, 1]]
  expect pieces_on_sheets([(240, 100), (180, 60)]) == [[0, 1]]
  expect pieces_on_sheets(List.filled(4, (120.0, 85.0))) == [[0, 1, 2, 3]]
}

test "a piece fills a gap on an earlier page, and the pages go by their first pieces" {
  expect pieces_on_sheets([(170, 170), (250, 175), (100, 50)]) == [[0, 2], [1]]
}
