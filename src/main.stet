// The flatpat command. This is the only module that reads or writes files.
import cli
import io
import system
import ./booklet { Booklet, TooManyPages, max_pages }
import ./creases
import ./cuts { Cuts }
import ./drawing { ruler }
import ./formats
import ./marks
import ./mesh { Mesh }
import ./model { BadInput, decode }
import ./packing
import ./paper { Paper }
import ./pattern { Pattern }
import ./pdf
import ./report { describe_pages, report }
import ./stencil
import ./svg

// Flattens an OBJ or STL model into pattern pieces to print at full size.
data Options {
  model: cli.File,
  out: cli.File,             // where to write the pattern, as one .svg sheet or as .pdf pages
  paper: Paper?,             // the size of a .pdf's pages, which is a4 by default
  marks: cli.File?,          // a file of seams to cut and areas to protect
  crease: Degrees?,          // put a seam wherever the surface bends by this much or more, 1 to 180
  stretch: Percent = 3,      // how much the material can stretch or shrink
  allowance: Allowance = 5,  // extra material along each seam, or 0 to glue edge to edge
  unit: Unit = :mm,          // the model's unit of length
}

Options is cli.Cli {
  model as "MODEL",
  out as "-o --out",
  paper as "--paper",
  crease as "--crease DEGREES",
  stretch as "--stretch PERCENT",
  allowance as "--allowance MM",
  unit as "--unit"
}

type Degrees = F64 where 1 <= it <= 180, "has to be from 1 to 180"
type Percent = F64 where 0.01 <= it <= 100, "has to be from 0.01 to 100"
type Allowance = F64 where 0 <= it <= 1000, "has to be from 0 to 1000"

table Unit | millimeters: F64 {
  mm       | 1
  cm       | 10
  m        | 1000
  inch     | 25.4
}

table Exit    | code: u8 {
  ready       | 0
  not_ready   | 1
  bad_input   | 2
  output_lost | 3
}

data Failure { exit: Exit, message: Text }

fn main() -> u8 {
  options = cli.read<Options>("flatpat", reject_repeats: true) catch e { return cli.report(e) }
  exit = run(options) catch failure {
    return io.report(failure.exit.code, "flatpat: {system.unquoted_line(failure.message)}")
  }

  exit.code
}

fn run(options: Options) -> Exit {
  // Nothing is written until a pattern has passed its checks, for the material that she named.
  claim before io.save(_, _) { Pattern.new returned _ }
  claim before Pattern.new(_, _, limit) { limit == options.stretch / 100 }
  claim never uses files except [files.read, io.save]

  claim if succeeds {
    last Pattern.new returned whole
      and (result is :ready) == whole.pieces.all(made => made.is_ready())
  }

  size = paper_for(options)
  scale = options.unit.millimeters
  shape = formats.parse_model(read_input(options.model, options.out)) catch BadInput(e) {
    fail mistake(options.model, e.message)
  }

  (surface, creased) = {
    if options.crease is some(degrees) {
      creases.find(shape, scale, degrees)
    } else {
      (Mesh(shape, scale), List<Int>())
    }
  } catch e {
    fail mistake(options.model, e.message)
  }

  var marked = if options.marks is some(file) {
    text = decode(read_input(file, options.out))
    marks.parse(text, surface, shape.groups, scale) catch e { fail mistake(file, e.message) }
  } else {
    Cuts(surface, List.filled(surface.triangle_count(), false))
  }

  creases.mark(edit marked, creased)
  whole = Pattern(surface, marked, options.stretch / 100)
  (contents, printing) = if size is some(chosen) {
    book = Booklet(whole, options.allowance, chosen) catch TooManyPages(_) {
      fail mistake(options.model, "it would take over {max_pages} pages. Is --unit right?")
    }

    (pdf.render(book.pages(), chosen), describe_pages(book))
  } else {
    (one_sheet(whole, options.allowance), "")
  }

  io.save(options.out.path(), contents) catch e { fail lost(e) }
  io.write_stdout(report(surface, whole, printing)) catch e { fail lost(e) }
  if whole.is_ready() { :ready } else { :not_ready }
}

// Returns none if the pattern is to be one sheet, and not pages.
fn paper_for(options: Options) -> Paper? {
  if options.out.text().lower_ascii().ends_with(".pdf") { return options.paper else Paper.a4 }
  if options.paper is not none {
    fail mistake(options.out, "--paper needs a name that ends in .pdf")
  }

  none
}

fn one_sheet(whole: Pattern, allowance: F64) -> Text {
  stencils = List.filled_by(whole.pieces.size, piece => stencil.draw(whole, piece, allowance))
  svg.render(packing.pack_together(stencils + [ruler()]))
}

fn read_input(file: cli.File, out: cli.File) -> List<u8> {
  {
    if io.is_same_file(file.path(), out.path()) { fail mistake(file, "--out would overwrite it") }
    io.read(file.path())
  } catch io.Error(e) {
    fail Failure { exit: :bad_input, message: "{e.unquoted()}" }
  }
}

fn mistake(file: cli.File, message: Str) -> Failure {
  Failure { exit: :bad_input, message: "{file.text()}: {message}" }
}

fn lost(error: io.Error) -> Failure {
  Failure { exit: :output_lost, message: "{error.unquoted()}" }
}
