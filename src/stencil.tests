import ./geometry { v3 }
import ./polygon { area }
import ./shapes

fn Drawing.labels(self) -> List<Label> {
  @shapes.filter_map(shape => if shape is :label(label) { label } else { none })
}

fn Drawing.strokes(self, wanted: Pen) -> List<List<V2>> {
  @shapes.filter_map(shape => match shape {
    :ring(pen, points) | :line(pen, points) if pen == wanted => points
    else => none
  })
}

test "a piece is drawn at full size, unmirrored, with an allowance on its seam" {
  picture = draw(shapes.pattern_of(shapes.sheet(4), "seam 2 22"), 0, 5)
  [outline] = picture.strokes(:cut) else panic("it has one outline")
  expect area(outline).is_near(40 * (30 + 5), 0.01)
  expect outline.all(at => 0 < at.x < picture.span.x and 0 < at.y < picture.span.y)
  expect picture.labels().map(label => label.text) == ["1", "A", "A: ready to cut, 0% strain"]
}

test "notches point into the piece, and a number is large where there's room" {
  picture = draw(shapes.pattern_of(shapes.sheet(6), "seam 4 46"), 0, 0)
  depths = picture.strokes(:mark).map(notch => depth(picture.strokes(:cut), notch[1]).round_to(3))
  expect depths == [2.5, 2.5] and picture.labels()[0].height == 4.5
}

test "a piece that isn't ready has no line to cut along" {
  picture = draw(shapes.pattern_of(shapes.dome(8, 3), "protect faces 1-24"), 0, 5)
  expect picture.strokes(:cut).is_empty()
  expect picture.labels()[0].text == "A: DO NOT CUT"
  expect picture.labels()[1].text.starts_with("A: NOT READY")
}

test "a piece that folds over stays in its own space, clear of those that are to be cut" {
  whole = shapes.pattern_of(shapes.scaled(shapes.ball(7, 5), 0.1, 0.2), "protect within 30 of 21")
  expect whole.pieces[0].verdict is :flips
  picture = draw(whole, 0, each(0.0, 5.0))
  for line in Pen.all.flat_map(pen => picture.strokes(pen)) {
    expect line.all(at => 0 <= at.x <= picture.span.x and 0 <= at.y <= picture.span.y)
  }
}

test "the notches on a dart's two banks are the same distances from its tip" {
  picture = draw(shapes.pattern_of(shapes.dome(8, 1), "seam 1 10"), 0, 5)
  seam_lines = picture.strokes(:seam)
  tip = seam_lines[0].first_where(point => seam_lines[1].has(point)) else panic("the banks meet")
  distances = picture.strokes(:mark).map(notch => (notch[0] - tip).length().round())
  expect distances.sorted_by(mm => mm) == [28, 28, 57, 57, 85, 85, 113, 113]
}

test "each number is printed twice, inside its pieces" {
  whole = shapes.pattern_of(each(shapes.dome(12, 4), shapes.ball(8, 6)))
  var numbers = List<Int>()
  for piece in 0..whole.pieces.size {
    picture = draw(whole, piece, 0)
    for label in picture.labels() {
      numbers.push(label.text.to_int() else continue)
      expect depth(picture.strokes(:cut), label.at) > 0
    }
  }

  expect numbers.size > 0 and numbers.sorted() == List.filled_by(whole.edges.size, i => i / 2 + 1)
}

test "at any turn, a figure's padding holds the numbers that are outside a sliver" {
  // The strip is cut into 110 slivers of 1 mm, so some numbers have three digits.
  strip = shapes.grid(110, 1, (x, y) => v3(F64(x), F64(60 * y), 0))
  marked = List.filled_by(109, i => "seam {i + 2} {i + 113}").join("\n")
  whole = shapes.pattern_of(strip, marked)
  edge = whole.edges.last() else panic("there are seams")
  sliver = figure_of(whole, edge.bank.piece, 0).turned(direction(each(0.0, 0.7, tau / 4)))
  picture = sliver.captioned(sliver.padding())
  expect edge.number == 109 and sliver.padding() > 3
  for label in picture.labels().filter(label => label.is_centered) {
    half = v2(label.reserved_width(), label.height) / 2
    expect half.x <= label.at.x <= picture.span.x - half.x
    expect 3 + half.y <= label.at.y <= picture.span.y - half.y
  }
}
