// These tests run the real main on a simulated machine. This file has the helpers that do so, and
// the tests of verdicts, mistakes and saving. Each other subject has a file of its own:
// main_models, main_marks, main_creases, main_svg and main_pdf.
import server/scenarios {
  CommandResult, check_all_or_nothing, check_concurrent, read_file, run_command, write_file,
}
import ./printout { Printout }
import ./shapes

pub fn with_tool(scene: fn()) {
  (sheet, dome) = (shapes.to_obj(shapes.sheet(4)), shapes.to_obj(shapes.dome(8, 3)))
  files: List<(Str, Str)> = [
    ("sheet.obj", sheet),
    ("dome.obj", dome),
    ("model.svg", sheet),
    ("seam.txt", "seam 2 22"),
    ("all.txt", "protect faces 1-24"),
    ("clash.txt", "seam 2 22\nprotect faces 1 2"),
  ]
  scenarios.run(main, autostart: false, files: files.map(x => (x.0, x.1.bytes)), scene)
}

// Writes a model and any marks, and runs the command on them.
pub fn run_on(
  model: Str,
  marked: Str? = none,
  options: Str = "",
  out: Str = "p.svg",
) -> CommandResult {
  write_file("any.obj", model)
  var arguments = "any.obj -o {out}"
  if marked is some(text) {
    write_file("any.txt", text)
    arguments += " --marks any.txt"
  }

  run_command("{arguments} {options}".trim())
}

// Checks the whole report on a model, and that there's no other message.
pub fn expect_report(
  model: Str,
  stdout: Text,
  marked: Str? = none,
  options: Str = "",
  exit_code: Int = 0,
) {
  with_tool(() => expect run_on(model, marked, options) == CommandResult { exit_code, stdout })
}

// Reads back the pattern that a run wrote to p.svg.
pub fn read_sheet() -> Printout { printout.read(read_file("p.svg") else "") }

// Runs the command on files that are there already, and reads back its pattern.
pub fn printed(arguments: Str) -> Printout {
  expect run_command("{arguments} -o p.svg").exit_code == 0
  read_sheet()
}

// The same, for a model and marks of the test's own.
pub fn printed_from(
  model: Str,
  marked: Str? = none,
  options: Str = "",
  exit_code: Int = 0,
) -> Printout {
  expect run_on(model, marked, options).exit_code == exit_code
  read_sheet()
}

test "writes a pattern and says what's in it" with scenarios {
  with_tool(() => {
    stdout = """
      Model: 32 triangles, 400 x 400 x 0 mm
      Piece A: 24 triangles, ready to cut, 0% strain
      Piece B: 8 triangles, ready to cut, 0% strain
      Seam 1: joins A to B, 400 mm
      Every piece is ready to cut.

      """
    expect run_command("sheet.obj --marks seam.txt --unit cm -o p.svg") == CommandResult { stdout }
    expect read_file("p.svg")?.count(">1</text>") == 2
  })
}

const readme: [u8] = embed "../README.md"
const cap: [u8] = embed "../examples/cap.obj"
const cap_marks: [u8] = embed "../examples/cap.marks"

// Whether README.md has just these lines as an indented block.
fn is_shown(text: Str) -> Bool {
  readme.contains("\n\n{text.lines().map(line => "    {line}\n").join("")}\n")
}

test "README.md's example runs as shown" with scenarios {
  arguments = "examples/cap.obj --marks examples/cap.marks --stretch 3 -o tmp/cap.pdf"
  with_tool(() => {
    write_file("examples/cap.obj", cap)
    write_file("examples/cap.marks", cap_marks)
    write_file("tmp/main", "")
    outcome = run_command(arguments)
    expect outcome.exit_code == 0 and is_shown(outcome.stdout)
    expect is_shown("stet build\ntmp/main {arguments}") and is_shown(cap_marks.utf8_lossy())
  })
}

test "a four-sided tapered sleeve is one piece with one slit" with scenarios {
  sleeve = """
    v 50 0 0\nv 0 50 0\nv -50 0 0\nv 0 -50 0\nv 40 0 100\nv 0 40 100\nv -40 0 100\nv 0 -40 100
    f 1 2 6 5\nf 2 3 7 6\nf 3 4 8 7\nf 4 1 5 8
    """
  stdout = """
    Model: 8 triangles, 100 x 100 x 100 mm
    Piece A: 8 triangles, ready to cut, 0.01% strain
    Seam 1: joins A to itself, 100.5 mm
    Every piece is ready to cut.

    """
  expect_report(sleeve, stdout, marked: each("", "seam 1 5"))
}

// A pyramid with no base, whose faces are `slant` times as tall as they look from above.
fn cone(slant: F64) -> Text {
  height = 100 * (slant * slant - 1).sqrt()
  corners = "v 100 100 0\nv -100 100 0\nv -100 -100 0\nv 100 -100 0\nv 0 0 {height}\n"
  corners + "f 1 2 5\nf 2 3 5\nf 3 4 5\nf 4 1 5\n"
}

test "--stretch is the most that a ready piece stretches, in percent" with scenarios {
  // At best the faces grow one way by as much as they shrink the other, which is a strain of
  // (slant - 1) / (slant + 1). That's 2.82% for a slant of 1.058, and 3.01% for 1.062. The layout
  // of least energy has up to 0.2% more.
  (slant, option, exit_code) =
    each((1.058, "", 0), (1.062, "", 1), (1.058, "--stretch 2.8", 1), (1.062, "--stretch 3.2", 0))
  with_tool(() => {
    [only] = printed_from(cone(slant), "protect faces 1-4", option, exit_code).pieces
      else panic("it's one piece")
    expect only.cuts.size == 1 - exit_code and only.warnings.size == exit_code
  })
}

test "a piece that isn't ready is drawn, but not to be cut, and the exit code is 1" with scenarios {
  with_tool(() => {
    stiff = run_command("dome.obj --marks all.txt -o p.svg")
    expect stiff.exit_code == 1 and not stiff.stdout.contains("ready to cut")
    file = read_file("p.svg") else ""
    expect file.contains("DO NOT CUT") and not file.contains("ready to cut")
    expect run_command("dome.obj --marks all.txt -o p.svg --stretch 40").exit_code == 0
  })
}

test "a closed model that's protected all over gets only a caption, and isn't ready"
    with scenarios {
  with_tool(() => {
    ball = shapes.to_obj(shapes.ball(6, 4))
    outcome = run_on(ball, "protect faces 1-24", "--allowance {each(0, 5)}")
    expect outcome.exit_code == 1 and outcome.stdout.contains("Piece A: 36 triangles, NOT READY")
    expect read_file("p.svg")?.count(">A: NOT READY") == 1
  })
}

test "a triangle that's too thin to lay flat isn't blamed on a protected area" with scenarios {
  sliver = "v 0 0 0\nv 600 0 0\nv 360 0.000002 0\nf 1 2 3\n"
  stdout = """
    Model: 1 triangle, 600 x 0 x 0 mm
    Piece A: 1 triangle, NOT READY, 0.01% strain is over the limit
    NOT READY: a triangle is too thin to lay flat. Use a larger --stretch.

    """
  expect_report(sliver, stdout, options: "--stretch 0.01", exit_code: 1)
}

test "a mistake is explained, and nothing is written" with scenarios {
  (arguments, exit_code, message) = each(
    ("none.obj -o p.svg", 2, "none.obj: no such file or folder"),
    ("seam.txt -o p.svg", 2, "seam.txt: there are no triangles in it"),
    ("sheet.obj --marks clash.txt -o p.svg", 2, "clash.txt: line 1: this seam crosses a protected"),
    ("model.svg -o model.svg", 2, "model.svg: --out would overwrite it"),
    ("sheet.obj -o p.svg --stretch 0", 2, "has to be from 0.01 to 100"),
    ("sheet.obj -o p.svg --allowance -1", 2, "has to be from 0 to 1000"),
    ("sheet.obj --marks all.txt --marks seam.txt -o p.svg", 2, "--marks was given twice"),
    ("sheet.obj -o nowhere/p.svg", 3, "no such file or folder"),
  )
  with_tool(() => {
    outcome = run_command(arguments)
    expect outcome.exit_code == exit_code and outcome.stderr.contains(message)
    expect outcome.stdout == "" and read_file("p.svg") is none
  })
}

test "whatever fails, the file is the old pattern or the new one" with scenarios {
  with_tool(() => {
    expect run_command("sheet.obj -o p.svg").exit_code == 0
    check_all_or_nothing("sheet.obj --marks seam.txt -o p.svg")
  })
}

test "two runs that write one file act as if one ran after the other" with scenarios {
  with_tool(() => check_concurrent("sheet.obj -o p.svg", "sheet.obj --marks seam.txt -o p.svg"))
}
