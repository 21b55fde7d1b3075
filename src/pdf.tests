import ./drawing { Label, note, red }
import ./viewer { is_at, strings, strokes }

test "a page is upright, and what's framed is clipped 10 mm from its edges and above its footer" {
  (size, span) =
    each((Paper.a4, v2(210, 297)), (Paper.a3, v2(297, 420)), (Paper.letter, v2(215.9, 279.4)))
  leaves = viewer.open(render(List.filled(3, Page { framed: [] }), size))
  expect leaves.size == 3
  for leaf in leaves {
    expect is_at(leaf.span, span)
    expect is_at(leaf.low, v2(10, 20)) and is_at(leaf.high, span - v2(10, 10))
  }
}

test "a unit is a millimeter, the picture isn't mirrored, and dashes don't outlast their pen" {
  corners: List<V2> = [v2(0, 0), v2(30, 0), v2(0, 15)]
  page = Page { framed: [:line(:seam, corners), :ring(:cut, corners)] }
  [seam, cut] = strokes(viewer.open(render([page], :a4))[0].framed) else panic("there are two")
  expect seam.ink is :blue and seam.dash.is_near(1.5, 0.001) and not seam.is_ring
  expect cut.ink is :black and cut.dash == 0 and cut.width.is_near(0.35, 0.001) and cut.is_ring
  for i, at in [v2(10, 20), v2(40, 20), v2(10, 35)] { expect is_at(cut.points[i], at) }
}

test "a label is centered by Helvetica's own widths, and its brackets are escaped" {
  title = Label { text: "WI", at: v2(50, 50), height: 10, color: red }
  page = Page { framed: [:label(title)], footer: [note(`a) \(`, v2(1, 2))] }
  leaf = viewer.open(render([page], :a4))[0]
  [shown] = strings(leaf.framed) else panic("there is one")
  expect shown.ink is :red and is_at(shown.at, v2(60 - (9.44 + 2.78) / 2, 70 - 3.6))
  [below] = strings(leaf.unframed) else panic("there is one")
  expect below.text == `a\) \\\(` and is_at(below.at, v2(11, 12 - 1.08))
}
