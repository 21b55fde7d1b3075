// The PDF pages that the command writes, read back and taped together.
import random
import server/scenarios { CommandResult, read_file, run_command, write_file }
import ./main { read_sheet, run_on, with_tool }
import ./mesh { Mesh }
import ./model { Model }
import ./paper { Paper }
import ./shapes { Kind, Margin }
import ./taping { expect_printed }
import ./viewer

fn rectangle(width: Int, height: Int) -> Text {
  "v 0 0 0\nv {width} 0 0\nv {width} {height} 0\nv 0 {height} 0\nf 1 2 4\nf 2 3 4\n"
}

// Runs the command on a model, and checks its report and the pages that it writes.
pub fn expect_pages(
  model: Str,
  stdout: Text,
  marked: Str = "",
  options: Str = "",
  exit_code: Int = 0,
) {
  with_tool(() => expect print_pages(model, marked, options) == CommandResult { exit_code, stdout })
}

// Compares the PDF and its report with the SVG and its report. Any --paper comes last.
fn print_pages(model: Str, marked: Str, options: Str) -> CommandResult {
  on_one_sheet = run_on(model, marked, options.cut_text("--paper").0)
  outcome = run_on(model, marked, options, out: "p.pdf")
  expect outcome.exit_code == on_one_sheet.exit_code
  expect outcome.stdout.lines()
      .filter(line => not line.starts_with("Page") and not line.starts_with("Print"))
    == on_one_sheet.stdout.lines()

  leaves = viewer.open(read_file("p.pdf") else "")
  expect outcome.stdout.contains("Print {leaves.size} page")
  expect_printed(leaves, outcome.stdout, read_sheet())
  outcome
}

test "two small pieces share a page" with scenarios {
  stdout = """
    Model: 2 triangles, 50 x 50 x 0 mm
    Piece A: 1 triangle, ready to cut, 0% strain
    Piece B: 1 triangle, ready to cut, 0% strain
    Seam 1: joins A to B, 70.7 mm
    Page 1: A, B
    Print 1 page of A4 at 100%.
    Every piece is ready to cut.

    """
  expect_pages(rectangle(50, 50), stdout, marked: "seam 2 4")
}

test "a piece isn't divided if it fits on its side, or corner to corner" with scenarios {
  (width, height, option, title) = each((300, 200, "--paper a3", "A3"), (280, 10, "", "A4"))
  stdout = """
    Model: 2 triangles, {width} x {height} x 0 mm
    Piece A: 2 triangles, ready to cut, 0% strain
    Page 1: A
    Print 1 page of {title} at 100%.
    Every piece is ready to cut.

    """
  expect_pages(rectangle(width, height), stdout, options: option)
}

test "a large piece is divided, and has a map" with scenarios {
  stdout = """
    Model: 3 triangles, 500 x 400 x 20 mm
    Piece A: 2 triangles, ready to cut, 0% strain
    Piece B: 1 triangle, ready to cut, 0% strain
    Pages 1 to 6: A
    Page 7: B
    Page 8: maps
    Print 8 pages of Letter at 100%.
    Every piece is ready to cut.

    """
  chest = rectangle(500, 400) + "v 0 0 20\nv 60 0 20\nv 0 40 20\nf 5 6 7\n"
  expect_pages(chest, stdout, options: "--paper letter")
}

test "the page in the middle of a border is left out" with scenarios {
  border = """
    v 0 0 0\nv 520 0 0\nv 520 750 0\nv 0 750 0
    v 20 20 0\nv 500 20 0\nv 500 730 0\nv 20 730 0
    f 1 2 6 5\nf 2 3 7 6\nf 3 4 8 7\nf 4 1 5 8
    """
  stdout = """
    Model: 8 triangles, 520 x 750 x 0 mm
    Piece A: 8 triangles, ready to cut, 0% strain
    Pages 1 to 8: A
    Page 9: maps
    Print 9 pages of A4 at 100%.
    Every piece is ready to cut.

    """
  expect_pages(border, stdout)
}

test "a page that's wholly inside an allowance is kept" with scenarios {
  with_tool(() => {
    _ = print_pages(rectangle(500, 500), "seam 2 4", "--allowance 600")
  })
}

test "a piece that isn't ready still gets its pages, and the exit code is 1" with scenarios {
  wide_peak = """
    v 150 0 0\nv 0 150 0\nv -150 0 0\nv 0 -150 0\nv 0 0 30
    f 1 2 5\nf 2 3 5\nf 3 4 5\nf 4 1 5
    """
  stdout = """
    Model: 4 triangles, 300 x 300 x 30 mm
    Piece A: 4 triangles, NOT READY, 2% strain is over the limit
    Pages 1 to 2: A
    Page 3: maps
    Print 3 pages of A4 at 100%.
    NOT READY: a protected area won't lie flat. Protect less of it, or use a stretchier material.

    """
  expect_pages(wide_peak, stdout, "protect faces 1-4", "--stretch 0.1", exit_code: 1)
}

test "a closed model that's protected all over gets a page with only its caption" with scenarios {
  with_tool(() => {
    outcome = print_pages(shapes.to_obj(shapes.ball(6, 4)), "protect faces 1-24", "")
    expect outcome.exit_code == 1 and outcome.stdout.contains("Page 1: A\nPrint 1 page")
  })
}

// The seed chooses the model's size and its marks.
fn print_drawn(model: Model, margin: Margin, size: Paper, seed: u64) {
  var rng = random.new(seed)
  shape = shapes.scaled(model, 0.3 + 4 * rng.float(), 0.3 + 4 * rng.float())
  surface = Mesh(shape) catch _ { return }
  drawn = List.filled_by(rng.below(4), _ => {
    (from, to) = (1 + rng.below(shape.vertices.size), 1 + rng.below(shape.vertices.size))
    if rng.below(3) == 0 {
      "protect within {rng.below(300)} of {from}\n"
    } else {
      "seam {from} {to}\n"
    }
  })

  marked = shapes.accepted_marks(surface, drawn)
  options = "--allowance {margin.width} --paper {size.name}"
  with_tool(() => { _ = print_pages(shapes.to_obj(shape), marked, options) })
}

test "the pages show the pattern, for any shape, size, marks, allowance and paper" (
  kind: Kind,
  holes: List<u8>,
  margin: Margin,
  size: Paper,
  seed: u64,
) with scenarios {
  print_drawn(kind.model(holes), margin, size, seed)
}

test "the pages show a notch whose tip is on a frame's edge" with scenarios {
  doughnut = Kind.doughnut.model([32, 114, 117, 110, 0, 97, 0, 32])
  model = shapes.to_obj(shapes.scaled(doughnut, 3.1116873326354018, 2.3817464797554275))
  with_tool(() => {
    _ = print_pages(model, "protect within 21 of 19\nseam 26 34 2", "--allowance 1.5 --paper a4")
  })
}

test "a piece that folds over gets no pages for a rim that isn't drawn" with scenarios {
  print_drawn(Kind.doughnut.model([0, 91]), :wide, :a4, 20)
}

test "just a name that ends in .pdf, in any case, gets pages" with scenarios {
  (name, is_pdf) = each(("P.PDF", true), ("p.svg.Pdf", true), ("p.pdf.svg", false), ("pdf", false))
  with_tool(() => {
    expect run_command("sheet.obj -o {name}").stdout.contains("Print 1 page") == is_pdf
    expect read_file(name)?.starts_with(if is_pdf { "%PDF-" } else { "<svg " }) == true
  })
}

test "a refusal to print leaves the old file alone" with scenarios {
  (options, name, words) = each(
    ("--paper a4", "plate.svg", ".pdf"),
    ("--unit inch", "plate.pdf", "pages --unit"),
    ("--paper a5", "plate.pdf", "a4 a3 letter"),
  )
  with_tool(() => {
    write_file(name, "old")
    outcome = run_on(rectangle(300, 200), options: options, out: name)
    expect outcome.exit_code == 2 and outcome.stdout == "" and read_file(name) == "old"
    expect words.words().all(word => outcome.stderr.contains(word))
  })
}
