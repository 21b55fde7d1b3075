import ./shapes

fn booklet_of(sizes: [(F64, F64)]) -> Booklet {
  Booklet(shapes.pattern_of(shapes.plates(sizes)), 5, :a4)
}

fn Booklet.outline(self) -> List<(List<Int>, Int)> {
  @sections.map(section => (section.pieces, section.pages.size))
}

fn texts(shapes_shown: [Shape]) -> List<Text> {
  shapes_shown.filter_map(shape => if shape is :label(label) { label.text } else { none })
}

test "divided pieces come first, then the shared pages, and then the maps" {
  // The strap is divided, though it's the smallest.
  book = booklet_of([(350, 240), (100, 100), (90, 90), (480, 10)])
  expect book.outline() == [([0], 2), ([3], 2), ([1, 2], 1), ([], 1)]
  pages = book.pages()
  expect texts(pages[3].footer)
    == ["D: ready to cut, 0% strain", "100 mm at full size", "Page 4 of 6"]
  expect texts(pages[3].framed).has("p. 3")
  expect texts(pages[5].framed) == ["1", "2", "A", "Not to scale", "3", "4", "D", "Not to scale"]
}

test "six maps go on a page, or those that are left" {
  (count, expected) = each((6, [6][..]), (7, [6, 1][..]), (12, [6, 6][..]))
  atlas = booklet_of(List.filled(count, (300.0, 200.0))).pages()[2 * count..]
  expect atlas.map(page => texts(page.framed).count(text => text == "Not to scale")) == expected
}

test "500 pages are allowed and 501 aren't, counting the shared pages and the maps" {
  // These take 21 x 23 and 4 x 4 pages.
  large: List<(F64, F64)> = [(3770, 5900), (710, 1018)]
  expect booklet_of(large).pages().size == 500
  expect booklet_of(large + [(10.0, 10.0)]) fails TooManyPages {}
}

test "a coil that's kilometers long is refused at once" {
  coil = shapes.grid(200, 1, (x, y) => shapes.around(x, 3, 15_000 + F64(x), F64(100 * y)))
  expect Booklet(shapes.pattern_of(coil), 5, :a3) fails TooManyPages {}
}
