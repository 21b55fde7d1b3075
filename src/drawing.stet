// A picture that doesn't depend on a file format. Its unit is the millimeter, and y points up.
import ./geometry { V2, v2 }
import ./polygon { Extent, turned }

// 0xRRGGBB
pub type Color = Int where 0 <= it <= 0xffffff

pub const black: Color = 0x000000
pub const gray: Color = 0x777777
pub const red: Color = 0xcc0000

// `dash` is the length of each dash and each gap, or 0 for a solid line.
pub table Pen | color: Color | width: F64 | dash: F64 {
  cut         | black        | 0.35       | 0
  seam        | 0x1f4e9e     | 0.2        | 1.5
  mark        | 0x1f4e9e     | 0.3        | 0
  unready     | red          | 0.35       | 3
  guide       | gray         | 0.15       | 0
  map         | gray         | 0.3        | 0
}

// Black means "cut here", so no other pen has it.
claim every pen: Pen { (pen.color == black) == (pen is :cut) }

// `at` is halfway up the capitals, and at the middle of the text or at its left end.
pub data Label { text: Text, at: V2, height: F64, color: Color = black, is_centered: Bool = true }

pub type Shape = line(Pen, List<V2>) | ring(Pen, List<V2>) | fill(Color, List<V2>) | label(Label)

// It reaches from the origin to `span`.
pub data Drawing { span: V2, shapes: List<Shape> = [] }

pub fn Drawing.add(edit self, other: Drawing, at: V2) {
  claim if has_cut(@shapes) { has_cut(old @shapes) or has_cut(other.shapes) }

  for shape in other.shapes { @shapes.push(shape.moved(at)) }
}

pub fn Shape.moved(self, by: V2) -> Shape {
  claim result.is_to_cut() == @is_to_cut()

  match self {
    :line(pen, points) => :line(pen, points.map(point => point + by))
    :ring(pen, points) => :ring(pen, points.map(point => point + by))
    :fill(color, points) => :fill(color, points.map(point => point + by))
    :label(label) => :label(Label { ..label, at: label.at + by })
  }
}

// A label moves with the rest, and stays upright.
pub fn Shape.turned(self, turn: V2) -> Shape {
  claim result.is_to_cut() == @is_to_cut()

  match self {
    :line(pen, points) => :line(pen, turned(points, turn))
    :ring(pen, points) => :ring(pen, turned(points, turn))
    :fill(color, points) => :fill(color, turned(points, turn))
    :label(label) => :label(Label { ..label, at: label.at.rotate(turn) })
  }
}

pub spec fn Shape.is_to_cut(self) -> Bool { self is :line(:cut, _) | :ring(:cut, _) }

pub spec fn has_cut(shapes: [Shape]) -> Bool { shapes.any(shape => shape.is_to_cut()) }

pub spec fn Shape.says(self, text: Str) -> Bool { self is :label(label) and label.text == text }

pub fn Label.baseline(self) -> F64 { @at.y - 0.36 * @height }

// The width to set aside for a label, when it's given a place on a piece or a piece is given one on
// paper. It's only an estimate, except for digits, but a better one would move the layouts.
pub fn Label.reserved_width(self) -> F64 {
  @height * @text.bytes.sum(letter => estimated_width(letter))
}

table estimated_width(letter: u8) -> F64 {
  '0'..='9'                => 0.556
  'A'..='Z' or '%'         => 0.7
  ' ' or '.' or ',' or ':' => 0.278
  else                     => 0.5
}

// Where a label that has its place is printed, in a PDF's Helvetica. Use it to center the text, and
// to tell which pages show it.
pub fn Label.printed_box(self) -> Extent {
  span = v2(@text.bytes.sum(letter => helvetica_width(letter)), 1) * @height
  Extent.around(if @is_centered { @at } else { @at + v2(span.x / 2, 0) }, span)
}

// This is exact for the numbers, capitals and marks that centered labels have.
table helvetica_width(letter: u8) -> F64 {
  ' ' or '.' or ':' or 'I'               => 0.278
  'J'                                    => 0.5
  'F' or 'T' or 'Z'                      => 0.611
  'A' or 'B' or 'E' or 'K' or 'P' or 'S' or 'V' or 'X' or 'Y' => 0.667
  'C' or 'D' or 'H' or 'N' or 'R' or 'U' => 0.722
  'G' or 'O' or 'Q'                      => 0.778
  'M'                                    => 0.833
  'W'                                    => 0.944
  else                                   => 0.556
}

pub fn note(text: Str, at: V2, height: F64 = 3, color: Color = black) -> Shape {
  :label(Label { text, at, height, color, is_centered: false })
}

// Lets the maker check that her printer didn't scale the page.
pub fn ruler() -> Drawing {
  var shapes: List<Shape> = [:line(:guide, [v2(2, 1), v2(102, 1)])]
  for mm in 2..=102 by 10 { shapes.push(:line(:guide, [v2(F64(mm), 1), v2(F64(mm), 3)])) }
  shapes.push(note("100 mm at full size", v2(104, 2), 2.5, gray))
  Drawing { span: v2(128, 4), shapes }
}
