// Writes pages as a PDF file, at full size.
import ./drawing { Color, Pen, Shape }
import ./geometry { V2, v2 }
import ./paper { Page, Paper, footer_corner, frame_corner }

const points_per_mm = 72 / 25.4

// Objects count from 1. The first three are shared, and then each page has two.
const first_page_object = 4

pub fn render(pages: [Page], size: Paper) -> Text {
  kids = List.filled_by(pages.size, i => "{first_page_object + 2 * i} 0 R").join(" ")
  var objects: List<Text> = [
    "<< /Type /Catalog /Pages 2 0 R /ViewerPreferences << /PrintScaling /None >> >>",
    "<< /Type /Pages /Count {pages.size} /Kids [{kids}] >>",
    "<< /Type /Font /Subtype /Type1 /BaseFont /Helvetica /Encoding /WinAnsiEncoding >>",
  ]

  box = "/MediaBox [0 0 {pair(v2(size.width, size.height) * points_per_mm)}]"
  for i, page in pages {
    uses = "/Resources << /Font << /F1 3 0 R >> >> /Contents {first_page_object + 2 * i + 1} 0 R"
    objects.push("<< /Type /Page /Parent 2 0 R {box} {uses} >>")
    steps = contents(page, size)
    objects.push("<< /Length {steps.size} >>\nstream\n{steps}\nendstream")
  }

  file_of(objects)
}

// A viewer finds each object by the table at the end, whose entries have exactly 20 bytes.
fn file_of(objects: [Text]) -> Text {
  var file = "%PDF-1.6\n", entries = "0000000000 65535 f \n"
  for i, object in objects {
    entries.add("{file.size.zero_pad(10)} 00000 n \n")
    file.add("{i + 1} 0 obj\n{object}\nendobj\n")
  }

  (start, count) = (file.size, objects.size + 1)
  file.add("xref\n0 {count}\n{entries}trailer\n<< /Size {count} /Root 1 0 R >>\n")
  file + "startxref\n{start}\n%%EOF\n"
}

// The first line makes the millimeter the unit, and rounds the corners of lines.
fn contents(page: Page, size: Paper) -> Text {
  scale = points_per_mm.to_fixed(9)
  var lines: List<Text> = ["{scale} 0 0 {scale} 0 0 cm 1 j"]
  lines += page.footer.map(shape => paint(shape.moved(footer_corner)))
  lines.push("q {pair(frame_corner)} {pair(size.frame())} re W n")
  lines += page.framed.map(shape => paint(shape.moved(frame_corner)))
  lines.push("Q")
  lines.join("\n")
}

fn paint(shape: Shape) -> Text {
  match shape {
    :line(pen, points) => "{take_up(pen)}\n{path(points)} S"
    :ring(pen, points) => "{take_up(pen)}\n{path(points)} h S"
    :fill(color, points) => "{rgb(color)} rg\n{path(points)} h f"
    :label(label) => {
      start = pair(v2(label.printed_box().low.x, label.baseline()))
      text = label.text.replace(`\`, `\\`).replace("(", `\(`).replace(")", `\)`)
      "{rgb(label.color)} rg\nBT /F1 {label.height.to_fixed(3)} Tf {start} Td ({text}) Tj ET"
    }
  }
}

fn take_up(pen: Pen) -> Text {
  dashes = if pen.dash > 0 { "{pen.dash} {pen.dash}" } else { "" }
  "{rgb(pen.color)} RG {pen.width} w [{dashes}] 0 d"
}

fn path(points: [V2]) -> Text {
  "{pair(points[0])} m" + points[1..].map(point => "\n{pair(point)} l").join("")
}

fn pair(point: V2) -> Text { "{point.x.to_fixed(3)} {point.y.to_fixed(3)}" }

fn rgb(color: Color) -> Text {
  [16, 8, 0].map(shift => (F64((color >> shift) & 0xff) / 255).to_fixed(4)).join(" ")
}
