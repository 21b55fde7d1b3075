// Reads a pattern's PDF file as a viewer does, and shares no code with what writes it. Lengths are
// in millimeters from a page's bottom left corner.
import ./geometry { V2, v2 }

pub type Ink = black | gray | blue | red

// A ring ends with its first point. A string's point is the left end of its baseline.
pub type Mark = stroke(Stroke) | dot(List<V2>) | string(String)

pub data Stroke { ink: Ink, width: F64, dash: F64, points: List<V2>, is_ring: Bool }
pub data String { ink: Ink, size: F64, at: V2, text: Text }

// `framed` is what's clipped to the box from `low` to `high`.
pub data Leaf {
  span: V2,
  low: V2 = V2.zero(),
  high: V2 = V2.zero(),
  framed: List<Mark> = [],
  unframed: List<Mark> = [],
}

const mm_per_point = 25.4 / 72

pub fn open(file: Str) -> List<Leaf> {
  expect file.starts_with("%PDF-1.6\n") and file.ends_with("\n%%EOF\n")
  table_text = file[whole(between(file, "\nstartxref\n", "\n"))..]
  count = whole(between(table_text, "xref\n0 ", "\n"))
  entries = between(table_text, "xref\n0 {count}\n", "trailer\n")
  expect table_text.starts_with("xref\n") and entries.size == 20 * count
  expect whole(between(table_text, "/Size ", " ")) == count
  objects = List.filled_by(count, id => {
    if id == 0 { return "" }
    rest = file[whole(entries[20 * id..20 * id + 10])..]
    expect rest.starts_with("{id} 0 obj\n")
    copy between(rest, " obj\n", "\nendobj\n")
  })

  catalog = objects[whole(between(table_text, "/Root ", " 0 R"))]
  expect between(catalog, "/ViewerPreferences <<", ">>").contains("/PrintScaling /None")
  tree = objects[whole(between(catalog, "/Pages ", " 0 R"))]
  kids = between(tree, "/Kids [", "]").replace(" 0 R", "").words().map(word => whole(word))
  expect whole(between(tree, "/Count ", " ")) == kids.size
  kids.map(id => {
    page = objects[id]
    expect objects[whole(between(page, "/F1 ", " 0 R"))].contains("/BaseFont /Helvetica ")
    stream = objects[whole(between(page, "/Contents ", " 0 R"))]
    steps = between(stream, "stream\n", "\nendstream")
    expect whole(between(stream, "/Length ", " ")) == steps.size
    box = between(page, "/MediaBox [0 0 ", "]").words().map(word => number(word))
    follow(steps, v2(box[0], box[1]) * mm_per_point)
  })
}

fn follow(steps: Str, span: V2) -> Leaf {
  var leaf = Leaf { span }, operands = List<F64>(), scale = mm_per_point, is_clipped = false
  var pen = Stroke { ink: :black, width: 0, dash: 0, points: [], is_ring: false }
  var string = String { ink: :black, size: 0, at: V2.zero(), text: "" }
  for line in steps.lines() {
    (before, quoted) = line.cut('(')
    (text, after) = (quoted else ")").cut_last(')')
    for word in "{before}{after else ""}".replace("[", "").replace("]", "").words() {
      if word.to_float() is some(operand) {
        operands.push(operand)
        continue
      }

      var mark: Mark? = none
      match (word, operands[..]) {
        ("cm", [x, b, c, y, e, f]) if x == y and [b, c, e, f] == [0, 0, 0, 0] => scale *= x
        ("RG", _) => pen.ink = ink(operands)
        ("rg", _) => string.ink = ink(operands)
        ("w", [width]) => pen.width = width * scale
        ("d", [_]) => pen.dash = 0
        ("d", [dash, gap, _]) if dash == gap => pen.dash = dash * scale
        ("m", [x, y]) => pen = Stroke { ..pen, points: [v2(x, y) * scale], is_ring: false }
        ("l", [x, y]) => pen.points.push(v2(x, y) * scale)
        ("h", []) => pen = Stroke { ..pen, points: pen.points + [pen.points[0]], is_ring: true }
        ("S", []) => mark = :stroke(pen)
        ("f", []) if string.ink is :blue => mark = :dot(pen.points)
        ("Tf", [size]) => string.size = size * scale
        ("Td", [x, y]) => string.at = v2(x, y) * scale
        ("Tj", []) => mark = :string(String { ..string, text })
        ("re", [x, y, width, height]) => {
          leaf.low = v2(x, y) * scale
          leaf.high = v2(x + width, y + height) * scale
        }
        ("W", []) => is_clipped = true
        ("Q", []) => is_clipped = false
        ("q" | "n" | "BT" | "ET" | "/F1", []) | ("j", [_]) => {}
        else => panic("this reader doesn't know that step")
      }

      operands.clear()
      if mark is some(made) {
        if is_clipped { leaf.framed.push(made) } else { leaf.unframed.push(made) }
      }
    }
  }

  expect not is_clipped and operands.is_empty()
  leaf
}

fn ink(shares: [F64]) -> Ink {
  match shares.map(share => (255 * share).round().to_int_clamped(0, 255).hex(2)).join("") {
    "000000" => :black
    "777777" => :gray
    "1f4e9e" => :blue
    "cc0000" => :red
    else => panic("README.md doesn't say what this color means")
  }
}

fn between(text: Str, before: Str, after: Str) -> Str {
  (text.cut_text(before).1 else panic("the file lacks a part")).cut_text(after).0
}

fn whole(word: Str) -> Int { word.to_int() else panic("it isn't a whole number") }

fn number(word: Str) -> F64 { word.to_float() else panic("it isn't a number") }

pub fn strokes(marks: [Mark]) -> List<Stroke> {
  marks.filter_map(mark => if mark is :stroke(stroke) { stroke } else { none })
}

pub fn strings(marks: [Mark]) -> List<String> {
  marks.filter_map(mark => if mark is :string(string) { string } else { none })
}

// The file gives positions to a micrometer.
pub fn is_at(a: V2, b: V2) -> Bool { (a - b).length() <= 0.01 }
