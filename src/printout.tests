// Reads a pattern's SVG file as its maker sees it on paper. It goes by colors and dashes, and
// shares no code with what draws them. Lengths are in millimeters, and y points up.
import ./geometry { V2, v2 }

// `at` is about the middle of the text, unless that's a caption.
pub data Words { text: Text, at: V2 }

// A ring ends with its first point.
pub data PrintedPiece {
  caption: Text = "",
  cuts: List<List<V2>> = [],      // Solid black rings.
  slits: List<List<V2>> = [],     // Solid black lines.
  warnings: List<List<V2>> = [],  // Dashed red rings.
  seams: List<List<V2>> = [],     // Dashed blue lines.
  notches: List<List<V2>> = [],   // Solid blue lines.
  dots: List<V2> = [],
  numbers: List<Words> = [],
  title: Text? = none,
}

// `ruler` is the gray lines.
pub data Printout { span: V2, pieces: List<PrintedPiece> = [], ruler: List<List<V2>> = [] }

// Each piece ends with its caption.
pub fn read(file: Str) -> Printout {
  tags = file.split('<').list()[1..]
  expect tags[0].starts_with("svg ") and tags.last() == "/svg>\n"
  expect attribute(tags[0], "fill") == "none"  // Otherwise each ring would be solid black.
  [width, height] = [attribute(tags[0], "width"), attribute(tags[0], "height")]
  expect width.ends_with("mm") and height.ends_with("mm") and not file.contains("transform")
  span = v2(number(width.trim_suffix("mm")), number(height.trim_suffix("mm")))
  expect attribute(tags[0], "viewBox").words().map(word => number(word)) == [0, 0, span.x, span.y]

  var sheet = Printout { span }, piece = PrintedPiece {}
  for tag in tags[1..tags.size - 1] {
    if tag.starts_with("path ") {
      points = sheet.path(attribute(tag, "d"))
      if tag.contains("stroke='#777777'") {
        sheet.ruler.push(points)
      } else {
        piece.add_path(tag, points)
      }
    } else if tag.starts_with("text ") {
      text = tag.cut('>').1 else ""
      at = sheet.point(attribute(tag, "x"), attribute(tag, "y"))
      if attribute(tag, "text-anchor") == "middle" {
        piece.add_words(text, at + v2(0, 0.36 * number(attribute(tag, "font-size"))))
      } else if text != "100 mm at full size" {
        piece.caption = text
        sheet.pieces.push(replace(edit piece, PrintedPiece {}))
      }
    } else {
      expect tag == "/text>\n"
    }
  }

  expect piece == PrintedPiece {}
  sheet
}

fn PrintedPiece.add_path(edit self, tag: Str, points: [V2]) {
  if tag.contains(" fill=") {
    var total = V2.zero()
    for point in points[1..] { total += point }
    @dots.push(total / F64(points.size - 1))
    return
  }

  is_dashed = number(attribute(tag, "stroke-dasharray")) > 0
  is_ring = attribute(tag, "d").ends_with("Z")
  expect number(attribute(tag, "stroke-width")) >= 0.1
  match (attribute(tag, "stroke"), is_dashed, is_ring) {
    ("#000000", false, true) => @cuts.push(points)
    ("#000000", false, false) => @slits.push(points)
    ("#cc0000", true, true) => @warnings.push(points)
    ("#1f4e9e", true, false) => @seams.push(points)
    ("#1f4e9e", false, false) => @notches.push(points)
    else => panic("README.md doesn't say what this kind of line means")
  }
}

fn PrintedPiece.add_words(edit self, text: Str, at: V2) {
  if text.to_int() is none { @title = text } else { @numbers.push(Words { text, at }) }
}

fn Printout.path(self, steps: Str) -> List<V2> {
  points = steps.trim_prefix("M").trim_suffix("Z").split('L').map(step => {
    (x, y) = step.cut(' ')
    @point(x, y else "")
  })

  if steps.ends_with("Z") { points + [points[0]] } else { points }
}

// Nothing may be off the sheet.
fn Printout.point(self, x: Str, y: Str) -> V2 {
  at = v2(number(x), @span.y - number(y))
  expect 0 <= at.x <= @span.x and 0 <= at.y <= @span.y
  at
}

fn attribute(tag: Str, name: Str) -> Str {
  quoted = tag.cut_text(" {name}=").1 else panic("the tag lacks an attribute")
  quoted[1..].cut(quoted[0]).0
}

fn number(word: Str) -> F64 { word.to_float() else panic("it isn't a number") }

pub fn length(line: [V2]) -> F64 {
  List.filled_by(line.size - 1, i => (line[i + 1] - line[i]).length()).sum()
}

// The paper that's inside the rings, less any holes.
pub fn area(rings: [List<V2>]) -> F64 {
  rings.sum(ring => List.filled_by(ring.size - 1, i => ring[i].cross(ring[i + 1])).sum()) / 2
}

pub fn distance(point: V2, lines: [List<V2>]) -> F64 {
  var least = F64.infinity()
  for line in lines {
    for i in 1..line.size {
      least = min(least, (nearest(point, line[i - 1], line[i]) - point).length())
    }
  }

  least
}

pub fn nearest(point: V2, from: V2, to: V2) -> V2 {
  step = to - from
  along = if step == V2.zero() { 0.0 } else { (point - from).dot(step) / step.dot(step) }
  from + step * along.clamp(0, 1)
}

// Whether a ray from the point crosses the lines an odd number of times.
pub fn is_inside(point: V2, lines: [List<V2>]) -> Bool {
  var crossings = 0
  for line in lines {
    for i in 1..line.size {
      (a, b) = (line[i - 1], line[i])
      if (a.y > point.y) == (b.y > point.y) { continue }
      if a.mix(b, (point.y - a.y) / (b.y - a.y)).x > point.x { crossings += 1 }
    }
  }

  crossings % 2 == 1
}

pub fn PrintedPiece.rings(self) -> List<List<V2>> { @cuts + @warnings }

pub fn PrintedPiece.black_lines(self) -> List<List<V2>> { @cuts + @slits }
