// Draws one piece as it's printed, seen from the outside of the costume.
import math { tau }
import ./allowance { cutting_lines }
import ./drawing { Color, Drawing, Label, Pen, Shape, black, red }
import ./figure { Figure, turn_for_least_paper }
import ./geometry { V2, direction, v2 }
import ./mesh { next_side }
import ./opening { open_seams }
import ./outlines { Outlines }
import ./pattern { Pattern, piece_name }
import ./piece { Piece, is_sound }
import ./polygon { depth, distance_to_segment, turned }
import ./report { status }
import ./seams { NumberedEdge }
import ./slits { Gap }

const notch_spacing = 45.0
const notch_length = 2.5
const number_heights: List<F64> = [4.5, 3.5, 2.5, 1.8]
const number_offset = 1.2  // From its edge to a number's center, in the number's radii.

// A piece that's been turned to suit the paper, and the marks that are on it so far.
type Stencil {
  made: read Piece,
  turn: V2,
  seam_sides: List<Int>,
  rings: List<List<V2>>,  // Its outlines, turned.
  labels: List<Label> = [],
}

pub fn draw(whole: Pattern, piece: Int, allowance: F64) -> Drawing {
  // Nothing in the drawing of a piece that isn't ready is a line to cut along.
  claim if not whole.pieces[piece].is_ready() { not result.shapes.any(shape => shape.is_to_cut()) }

  // Each of the piece's edges has its number in the drawing.
  claim every edge in whole.edges {
    if edge.bank.piece == piece { result.shapes.any(shape => shape.says("{edge.number}")) }
  }

  figure_of(whole, piece, allowance).captioned()
}

// The piece is turned so that it and its caption take the least paper.
pub fn figure_of(whole: Pattern, piece: Int, allowance: F64) -> Figure {
  claim if not whole.pieces[piece].is_ready() { not result.shapes.any(shape => shape.is_to_cut()) }
  claim every edge in whole.edges {
    if edge.bank.piece == piece { result.shapes.any(shape => shape.says("{edge.number}")) }
  }

  made = whole.pieces[piece]
  edges = whole.edges.filter(edge => edge.bank.piece == piece)
  seam_sides = edges.flat_map(edge => edge.bank.sides)
  outlines = outlines_of(made, Set.of(seam_sides))
  cut_lines = cutting_lines(outlines, allowance)
  caption = caption_of(made, piece)

  // A piece that folds over may stray outside its cutting line, and a closed one has no outline.
  outermost = cut_lines.join([]) + outlines.rings.join([]) + [made.start(0)]
  turn = turn_for_least_paper(outermost, caption)

  var marked = Stencil {
    made,
    turn,
    seam_sides,
    rings: outlines.rings.map(ring => turned(ring, turn)),
  }

  marked.add_numbers(edges)
  marked.add_title(piece)
  lines = lines_round(whole, piece, outlines, cut_lines, allowance).map(line => line.turned(turn))
  Figure {
    shapes: lines + marked.markings(edges, allowance),
    cover: cut_lines.map(ring => turned(ring, turn)),
    outermost: turned(outermost, turn),
    overhang: marked.overhang(),
    caption,
  }
}

fn outlines_of(made: Piece, seam_sides: Set<Int>) -> Outlines {
  loops = made.part.outlines()
  Outlines {
    rings: loops.map(sides => sides.map(side => made.start(side))),
    is_seam: loops.map(sides => sides.map(side => seam_sides.has(side))),
  }
}

fn caption_of(made: Piece, piece: Int) -> Label {
  text = "{piece_name(piece)}: {status(made)}"
  Label { text, at: V2.zero(), height: 2.8, color: text_color(made), is_centered: false }
}

fn text_color(made: Piece) -> Color {
  if made.is_ready() { black } else { red }
}

// The lines round a piece, and if it's to be cut, the slits through its allowance.
fn lines_round(
  whole: Pattern,
  piece: Int,
  outlines: Outlines,
  cut_lines: [List<V2>],
  allowance: F64,
) -> List<Shape> {
  claim if not whole.pieces[piece].is_ready() { not result.any(shape => shape.is_to_cut()) }

  made = whole.pieces[piece]
  rings = cut_lines.map(line => Shape.ring(outline_pen(made), line))
  if not made.is_ready() or allowance == 0 { return rings }

  // The rim and the seams are cut even where an allowance covers them.
  var lines = slits.along_rim(outlines, cut_lines)
  for gap in gaps_in(whole, piece) {
    lines += slits.down_the_middle(gap, outlines.rings, cut_lines, allowance)
  }

  rings + open_seams(outlines, cut_lines, lines, allowance).map(line => Shape.line(:cut, line))
}

// The seams that join a piece to itself.
fn gaps_in(whole: Pattern, piece: Int) -> List<Gap> {
  made = whole.pieces[piece]
  whole.edges.chunks(2).filter(pair => pair.all(edge => edge.bank.piece == piece)).map(pair => Gap {
    first: made.line_along(pair[0].bank.sides),
    second: made.line_along(pair[1].bank.sides).reversed(),
  })
}

fn outline_pen(made: Piece) -> Pen {
  // A solid black line means "cut here", to a person and to a cutting machine.
  claim (result is :cut) == is_sound(made.part, made.flat, made.limit)

  if made.is_ready() { :cut } else { :unready }
}

fn Stencil.start(self, side: Int) -> V2 { @made.start(side).rotate(@turn) }

// The spot that's some share of the way along an edge, and the direction into the piece from there.
// It's measured on the model, so that it meets its mate however the two banks are strained.
fn Stencil.spot_along(self, sides: [Int], share: F64) -> (V2, V2) {
  var left = share * @made.part.total_length(sides), at = 0
  while at + 1 < sides.size and left > @made.part.length(sides[at]) {
    left -= @made.part.length(sides[at])
    at += 1
  }

  (from, to) = (@start(sides[at]), @start(next_side(sides[at])))
  (
    from.mix(to, left / @made.part.length(sides[at])),
    (to - from).perpendicular().normalize_or_zero(),
  )
}

// The edges' seam lines, dots and notches, and then the labels that have been added.
fn Stencil.markings(self, edges: [NumberedEdge], allowance: F64) -> List<Shape> {
  claim not result.any(shape => shape.is_to_cut())
  claim every label in @labels { result.any(shape => shape.says(label.text)) }

  edges.flat_map(edge => @edge_marks(edge.bank.sides, allowance))
    + @labels.map(label => Shape.label(label))
}

fn Stencil.edge_marks(self, sides: [Int], allowance: F64) -> List<Shape> {
  claim not result.any(shape => shape.is_to_cut())

  marks = @joining_marks(sides)
  if allowance > 0 {
    [Shape.line(:seam, turned(@made.line_along(sides), @turn))] + marks
  } else {
    marks
  }
}

// A dot at each end of an edge, and notches between them. An odd number of gaps leaves the middle
// free for the seam's number.
fn Stencil.joining_marks(self, sides: [Int]) -> List<Shape> {
  claim not result.any(shape => shape.is_to_cut())

  var shapes = [0.0, 1.0].map(share => dot(@spot_along(sides, share).0)), gaps = 1

  // The other bank runs the other way, and its total mustn't round differently.
  length = @made.part.total_length(sides.sorted_by(side => @made.part.length(side)))
  while length > notch_spacing * F64(gaps) { gaps += 2 }
  for gap in 1..gaps {
    (spot, inward) = @spot_along(sides, F64(gap) / F64(gaps))
    shapes.push(:line(:mark, [spot, spot + inward * notch_length]))
  }

  shapes
}

fn dot(center: V2) -> Shape {
  :fill(Pen.mark.color, List.filled_by(10, i => center + direction(tau * F64(i) / 10) * 0.6))
}

// Each number keeps clear of those before it.
fn Stencil.add_numbers(edit self, edges: [NumberedEdge]) {
  claim every edge in edges { @labels.any(label => label.text == "{edge.number}") }

  for edge in edges { @labels.push(@place_number(edge.number, edge.bank.sides)) }
}

// A number goes inside the piece, where it survives the cutting, and as large and as near the
// middle of its edge as there's room for. Only on a sliver does it go outside. It's never nearer to
// another seam than to its own, even if that means printing it on the line.
fn Stencil.place_number(self, number: Int, sides: [Int]) -> Label {
  claim result.text == "{number}"

  for way in [1.0, -1.0] {
    for height in if way > 0 { number_heights[..] } else { number_heights.last_items(1) } {
      for share in [0.5, 0.42, 0.58, 0.25, 0.75] {
        label = @number_at(number, height, sides, share, way)
        room = min(way * depth(@rings, label.at), @room_at(label.at))
        if room >= radius(label) and @is_nearest_seam(sides, label.at) { return label }
      }
    }
  }

  least = number_heights[number_heights.size - 1]
  crowded = @number_at(number, least, sides, 0.5, -1)
  if @is_nearest_seam(sides, crowded.at) {
    crowded
  } else {
    @number_at(number, least, sides, 0.5, 0)
  }
}

fn Stencil.is_nearest_seam(self, sides: [Int], point: V2) -> Bool {
  @distance_to(sides, point) <= @distance_to(@seam_sides, point)
}

fn Stencil.distance_to(self, sides: [Int], point: V2) -> F64 {
  var nearest = F64.infinity()
  for side in sides {
    nearest = min(nearest, distance_to_segment(point, @start(side), @start(next_side(side))))
  }

  nearest
}

fn Stencil.number_at(self, number: Int, height: F64, sides: [Int], share: F64, way: F64) -> Label {
  (spot, inward) = @spot_along(sides, share)
  label = Label { text: "{number}", at: spot, height, color: Pen.mark.color }
  Label { ..label, at: spot + inward * (way * number_offset * radius(label)) }
}

// The title goes where there's most room. A tiny piece makes do with its caption.
fn Stencil.add_title(edit self, piece: Int) {
  claim every label in old @labels { @labels.any(kept => kept.text == label.text) }

  text = if @made.is_ready() { piece_name(piece) } else { "{piece_name(piece)}: DO NOT CUT" }
  var label = Label { text, at: V2.zero(), height: 1, color: text_color(@made) }, most_room = 0.0
  for triangle in 0..@made.flat.size by @made.flat.size / 500 + 1 {
    center = (@start(3 * triangle) + @start(3 * triangle + 1) + @start(3 * triangle + 2)) / 3
    room = min(depth(@rings, center), @room_at(center))
    if room > most_room {
      label.at = center
      most_room = room
    }
  }

  label.height = min(14, 0.9 * most_room / radius(label))
  if label.height >= 2 { @labels.push(label) }
}

// How far outside the piece a number may reach. Only one of the least height is ever there.
fn Stencil.overhang(self) -> F64 {
  var reach = 0.0
  for label in @labels {
    if label.height == number_heights.last() { reach = max(reach, radius(label)) }
  }

  (number_offset + 1) * reach
}

// How far a point is from the nearest label.
fn Stencil.room_at(self, point: V2) -> F64 {
  var room = F64.infinity()
  for label in @labels {
    room = min(room, (label.at - point).length() - radius(label))
  }

  room
}

fn radius(label: Label) -> F64 { label.reserved_width().hypot(0.72 * label.height) / 2 }
