// Does with a PDF's pages what their maker does: finds each piece's by the report, tapes them by
// their crosses, and lays them over the SVG. likeness.tests compares that with the pattern.
import ./geometry { V2, direction, v2 }
import ./printout { PrintedPiece, Printout, Words, distance, is_inside, length }
import ./viewer { Leaf, Mark, String, is_at, strings, strokes }

const tolerance = 0.02  // In millimeters.

pub fn expect_printed(leaves: [Leaf], report: Str, sheet: Printout) {
  for i, leaf in leaves { expect_footer(leaf, "Page {i + 1} of {leaves.size}") }

  var next = 0, seen = List<Text>(), map_texts = List<Text>(), mapped = List<Text>()
  for line in report.lines().filter(line => line.starts_with("Page")) {
    (range, subject) = (line.cut(':').0, line.cut_text(": ").1 else "")
    numbers = range.words().filter_map(word => word.to_int())
    expect numbers[0] == next + 1
    pages = leaves[next..numbers[numbers.size - 1]]
    letters = subject.split_text(", ").map(letter => copy letter)
    if subject == "maps" {
      marks = pages.flat_map(leaf => leaf.framed)
      expect marks.all(mark => is_gray(mark))
      mapped = strings(marks).map(string => string.text)
    } else if pages.size > 1 {
      expect_divided(pages, next + 1, named(sheet, subject))
      map_texts += List.filled_by(pages.size, i => "{next + 1 + i}") + letters
      map_texts.push("Not to scale")
      seen += letters
    } else {
      expect_shared(pages[0], letters.map(letter => named(sheet, letter)))
      seen += letters
    }

    next += pages.size
  }

  expect next == leaves.size and mapped == map_texts
  expect seen.size == sheet.pieces.size and Set.of(seen).size == seen.size
}

fn named(sheet: Printout, letter: Str) -> PrintedPiece {
  sheet.pieces.first_where(piece => piece.caption.starts_with("{letter}:")) else panic("it's drawn")
}

fn is_gray(mark: Mark) -> Bool {
  match mark {
    :stroke(stroke) => stroke.ink is :gray
    :string(string) => string.ink is :gray
    :dot(_) => false
  }
}

// What isn't clipped to the frame is the ruler and some words, between the frame and the margin.
fn expect_footer(leaf: Leaf, title: Str) {
  expect is_at(leaf.low, v2(10, 20)) and is_at(leaf.high, leaf.span - v2(10, 10))
  (ruler, words) = (strokes(leaf.unframed), strings(leaf.unframed))
  expect ruler.size + words.size == leaf.unframed.size and words.any(string => string.text == title)
  expect length(ruler[0].points).is_near(100, 0.01) and ruler.all(stroke => stroke.ink is :gray)
  corners = ruler.flat_map(stroke => stroke.points) + words.flat_map(string => {
    [
      string.at - v2(0, 0.25 * string.size),
      string.at + v2(0.7 * F64(string.text.size), 1) * string.size,
    ]
  })

  expect corners.all(at => holds(v2(10.1, 10.1), v2(leaf.high.x, 20), at))
}

fn holds(low: V2, high: V2, at: V2) -> Bool { low.x <= at.x <= high.x and low.y <= at.y <= high.y }

fn Leaf.shows(self, at: V2) -> Bool { holds(@low, @high, at) }

// The pieces in a frame. Each ends with its caption, unless it's a part of a divided one.
fn pieces_in(leaf: Leaf, shift: V2 = V2.zero()) -> List<PrintedPiece> {
  var pieces = List<PrintedPiece>(), piece = PrintedPiece {}
  for mark in leaf.framed.filter(mark => not is_gray(mark)) {
    match mark {
      :stroke(stroke) => {
        expect stroke.points.all(
          at => holds(leaf.low - v2(0.01, 0.01), leaf.high + v2(0.01, 0.01), at)
        )
        points = stroke.points.map(at => at + shift)
        match (stroke.ink, stroke.dash > 0) {
          (:black, false) => piece.cuts.push(points)
          (:red, true) => piece.warnings.push(points)
          (:blue, true) => piece.seams.push(points)
          (:blue, false) => piece.notches.push(points)
          else => panic("README.md doesn't say what this kind of line means")
        }
      }
      :dot(ring) => piece.dots.push(ring[0].mix(ring[ring.size / 2], 0.5) + shift)
      :string(string) if string.text.contains(": ready") or string.text.contains(": NOT READY") => {
        piece.caption = string.text
        pieces.push(replace(edit piece, PrintedPiece {}))
      }
      :string(string) if string.ink is :blue => {
        piece.numbers.push(Words { text: string.text, at: string.at + digits(string) / 2 + shift })
      }
      :string(string) => piece.title = string.text
    }
  }

  if pieces.is_empty() { pieces.push(piece) } else { expect piece == PrintedPiece {} }
  pieces
}

// The width and height of a number in Helvetica.
fn digits(string: String) -> V2 { v2(0.556 * F64(string.text.size), 0.72) * string.size }

fn whole_numbers(leaf: Leaf, shift: V2 = V2.zero()) -> List<Words> {
  strings(leaf.framed)
    .filter(
      string => string.ink is :blue
        and leaf.shows(string.at)
        and leaf.shows(string.at + digits(string))
    )
    .map(string => Words { text: string.text, at: string.at + digits(string) / 2 + shift })
}

fn expect_shared(leaf: Leaf, wanted: [PrintedPiece]) {
  pieces = pieces_in(leaf)
  expect pieces.map(piece => piece.caption) == wanted.map(piece => piece.caption)
  expect whole_numbers(leaf).size == wanted.sum(piece => piece.numbers.size)
  for i, piece in pieces {
    _ = laid_over(wanted[i], piece)
    for other in pieces[..i] { expect are_apart(piece.corners(), other.corners()) }
  }
}

// Whether an upright or a level line parts the two.
fn are_apart(first: [V2], second: [V2]) -> Bool {
  [v2(1, 0), v2(-1, 0), v2(0, 1), v2(0, -1)].any(way => {
    first.all(a => second.all(b => (b - a).dot(way) > 1))
  })
}

fn expect_divided(pages: [Leaf], first_page: Int, wanted: PrintedPiece) {
  shifts = tape(pages, first_page)
  parts = List.filled_by(pages.size, i => pieces_in(pages[i], shifts[i])[0])
  piece = laid_over(wanted, PrintedPiece {
    cuts: parts.flat_map(part => part.cuts),
    warnings: parts.flat_map(part => part.warnings),
    seams: parts.flat_map(part => part.seams),
    notches: parts.flat_map(part => part.notches),
    dots: parts.flat_map(part => part.dots),
    numbers: List
      .filled_by(pages.size, i => whole_numbers(pages[i], shifts[i]))
      .flat_map(words => copy words),
    title: parts.filter_map(part => part.title).first(),
  })

  frame = pages[0].high - pages[0].low
  has_inside = not wanted.caption.contains("when flat")
  for i, leaf in pages {
    below = strings(leaf.unframed).map(string => string.text)
    expect below.has(wanted.caption)
      and below.has("DO NOT CUT") == wanted.caption.contains("NOT READY")
    trim_line = strokes(leaf.framed)[0]
    expect trim_line.ink is :gray and length(trim_line.points).is_near(2 * (frame.x + frame.y), 1)
    expect trim_line.points.all(
      at => holds(leaf.low + v2(0.07, 0.07), leaf.high - v2(0.07, 0.07), at)
    )

    // Whichever page is on top in an overlap, nothing is lost under it. The files' rounding can't
    // say which side of the frame's very edge a point is on.
    edge = v2(tolerance, tolerance)
    expect piece.is_within(parts[i], at => holds(leaf.low + edge, leaf.high - edge, at - shifts[i]))
    if not has_inside { continue }

    center = leaf.low + frame / 2 + shifts[i]
    expect not parts[i].rings().is_empty() or is_inside(center, piece.rings())
    for step in steps(frame) {
      expect shifts.any(shift => is_at(shift, shifts[i] + step))
        or not is_inside(center + step, piece.rings())
    }
  }

  most = smallest_grid(wanted.corners(), frame)
  expect 1 < most and pages.size <= most
}

// To the frames that share a side with one.
fn steps(frame: V2) -> [V2; 4] {
  [v2(frame.x - 10, 0), v2(10 - frame.x, 0), v2(0, frame.y - 10), v2(0, 10 - frame.y)]
}

// How far each page is slid from the first, once the crosses of neighbors meet.
fn tape(pages: [Leaf], first_page: Int) -> List<V2> {
  frame = pages[0].high - pages[0].low
  var found = Map.of_pairs([(0, V2.zero())]), waiting: List<Int> = [0]
  while waiting.pop() is some(i) {
    for step in steps(frame) {
      (other, crosses) = pages[i].side(step) else continue
      (back, mates) = pages[other - first_page].side(-step) else panic("its neighbor names it")
      expect back == first_page + i and crosses.size == 2 and mates.size == 2
      expect is_at(crosses[0] - mates[0], step) and is_at(crosses[1] - mates[1], step)
      expect (crosses[0] - crosses[1]).length() > 50
      shift = (found.get(i) else panic("it's taped")) + crosses[0] - mates[0]
      if not found.has(other - first_page) { waiting.push(other - first_page) }
      expect is_at(found.get_or_insert(other - first_page, shift), shift)
    }
  }

  expect found.size == pages.size
  shifts = List.filled_by(pages.size, i => found.get(i) else panic("it's taped"))
  expect shifts.map(shift => (-shift.y.round_to(1), shift.x.round_to(1))).is_sorted()
  for i, shift in shifts {
    for step in steps(frame) {
      expect shifts.any(other => is_at(other, shift + step)) == (pages[i].side(step) is not none)
    }
  }

  shifts
}

// The number and the crosses that are in the overlap with the page that's a step away.
fn Leaf.side(self, step: V2) -> (Int, List<V2>)? {
  name =
    try strings(@framed).first_where(string => string.ink is :gray and @shows(string.at - step))
  lines = strokes(@framed)
    .filter(stroke => stroke.ink is :gray and stroke.points.all(at => @shows(at - step)))
    .map(stroke => stroke.points)
  crosses = lines.chunks(2).map(arms => {
    expect is_at(arms[0][0] + arms[0][1], arms[1][0] + arms[1][1]) and arms[0] != arms[1]
    arms[0][0].mix(arms[0][1], 0.5)
  })

  (name.text.trim_prefix("p. ").to_int() else panic("it names a page"), crosses)
}

// The fewest frames that hold the points with 20 mm to spare, at any fifth of a degree.
fn smallest_grid(points: [V2], frame: V2) -> Int {
  var fewest = Int.max_value()
  for fifth in 0..900 {
    turn = direction(F64(fifth).to_radians() / 5)
    var low = points[0].rotate(turn), high = low
    for point in points {
      low = low.min(point.rotate(turn))
      high = high.max(point.rotate(turn))
    }

    counts = (high - low + v2(20 - 10, 20 - 10)).over(frame - v2(10, 10)).map(count => count.ceil())
    fewest = min(fewest, (counts.x * counts.y).to_int() else panic("it's a count"))
  }

  fewest
}

// The SVG's piece, turned and slid until it's just what's printed, so at full size and unmirrored.
fn laid_over(wanted: PrintedPiece, printed: PrintedPiece) -> PrintedPiece {
  expect wanted.title == printed.title
  (corners, spots) = (wanted.corners(), printed.corners())
  if corners.is_empty() and spots.is_empty() { return wanted }

  a = corners.max_by(at => (at - corners[0]).length()) else panic("it has a line")
  b = corners.max_by(at => (at - a).length()) else panic("it has a line")
  for p in spots {
    for q in spots {
      if ((q - p).length() - (b - a).length()).abs() > tolerance / 4 { continue }
      turn = v2((b - a).dot(q - p), (b - a).cross(q - p)).normalize_or_zero()
      moved = wanted.mapped(at => (at - a).rotate(turn) + p)
      if moved.is_within(printed, _ => true) and printed.is_within(moved, _ => true) {
        return moved
      }
    }
  }

  fail NotAsInTheSvg { caption: wanted.caption }
}

pub data NotAsInTheSvg { caption: Text }

fn PrintedPiece.kinds(self) -> List<List<List<V2>>> {
  [@black_lines(), @warnings, @seams, @notches]
}

fn PrintedPiece.corners(self) -> List<V2> { (@rings() + @seams).flat_map(line => copy line) }

fn PrintedPiece.mapped(self, move: fn(V2) -> V2) -> PrintedPiece {
  PrintedPiece {
    ..self,
    cuts: @cuts.map(line => line.map(at => move(at))),
    slits: @slits.map(line => line.map(at => move(at))),
    warnings: @warnings.map(line => line.map(at => move(at))),
    seams: @seams.map(line => line.map(at => move(at))),
    notches: @notches.map(line => line.map(at => move(at))),
    dots: @dots.map(at => move(at)),
    numbers: @numbers.map(number => Words { ..number, at: move(number.at) }),
  }
}

// Whether the other has all of this one's lines, dots and numbers, in the places that count.
fn PrintedPiece.is_within(self, other: PrintedPiece, counts: fn(V2) -> Bool) -> Bool {
  others = other.kinds()
  @dots.all(at => not counts(at) or other.dots.any(dot => (dot - at).length() <= tolerance))
    and @numbers.all(
      number => not counts(number.at) or other.numbers.any(same => {
        same.text == number.text and (same.at - number.at).length() <= tolerance
      })
    )
    and every kind, lines in @kinds() {
      lines.all(
        line => samples(line).all(at => not counts(at) or distance(at, others[kind]) <= tolerance)
      )
    }
}

// Its corners, and points between them that are at most 9 mm apart.
fn samples(line: [V2]) -> List<V2> {
  var spots: List<V2> = [line[0]]
  for i in 1..line.size {
    count =
      1 + (((line[i] - line[i - 1]).length() / 9).floor().to_int() else panic("it has a length"))
    spots += List.filled_by(count, k => line[i - 1].mix(line[i], F64(k + 1) / F64(count)))
  }

  spots
}
