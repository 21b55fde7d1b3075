// The seams that the command cuts with --crease.
import random
import server/scenarios { read_file, run_command, write_file }
import ./creases
import ./main { expect_report, run_on, with_tool }
import ./main_pdf { expect_pages }
import ./shapes { Kind, Margin, Material }

// Two faces at a right angle, which meet between vertices 2 and 3.
const bend = """
  v 0 0 0\nv 60 0 0\nv 60 40 0\nv 0 40 0\nv 60 0 -30\nv 60 40 -30
  f 1 2 3 4\nf 2 5 6 3

  """

test "a bend of just --crease gets a seam" with scenarios {
  stdout = """
    Model: 4 triangles, 60 x 40 x 30 mm
    Piece A: 2 triangles, ready to cut, 0% strain
    Piece B: 2 triangles, ready to cut, 0% strain
    Seam 1: joins A to B, 40 mm
    Every piece is ready to cut.

    """
  expect_report(bend, stdout, options: "--crease 90")
}

test "a bend gets no seam without --crease, or if it's less than that" with scenarios {
  stdout = """
    Model: 4 triangles, 60 x 40 x 30 mm
    Piece A: 4 triangles, ready to cut, 0% strain
    Every piece is ready to cut.

    """
  expect_report(bend, stdout, options: each("--unit mm", "--crease 90.1", "--crease 180"))
}

test "a ridge and a valley get seams, and a gentler ridge doesn't" with scenarios {
  step = """
    v 0 0 0\nv 0 40 0\nv 40 0 30\nv 40 40 30\nv 90 0 30\nv 90 40 30
    v 120 0 -10\nv 120 40 -10\nv 150 0 -10\nv 150 40 -10
    f 1 3 4 2\nf 3 5 6 4\nf 5 7 8 6\nf 7 9 10 8
    """
  stdout = """
    Model: 8 triangles, 150 x 40 x 40 mm
    Piece A: 4 triangles, ready to cut, 0% strain
    Piece B: 2 triangles, ready to cut, 0% strain
    Piece C: 2 triangles, ready to cut, 0% strain
    Seam 1: joins A to B, 40 mm
    Seam 2: joins B to C, 40 mm
    Every piece is ready to cut.

    """
  expect_report(step, stdout, options: "--crease 45")
}

test "a flat sheet has no crease, though a face is wound the wrong way" with scenarios {
  flat = """
    v 0 0 0\nv 50 0 0\nv 100 0 0\nv 0 40 0\nv 50 40 0\nv 100 40 0
    f 1 2 5 4\nf 2 3 6\nf 2 5 6
    """
  stdout = """
    Model: 4 triangles, 100 x 40 x 0 mm
    Piece A: 4 triangles, ready to cut, 0% strain
    Every piece is ready to cut.

    """
  expect_report(flat, stdout, options: "--crease 1")
}

test "three creases that meet are three seams" with scenarios {
  stdout = """
    Model: 6 triangles, 60 x 40 x 30 mm
    Piece A: 2 triangles, ready to cut, 0% strain
    Piece B: 2 triangles, ready to cut, 0% strain
    Piece C: 2 triangles, ready to cut, 0% strain
    Seam 1: joins A to C, 40 mm
    Seam 2: joins A to B, 60 mm
    Seam 3: joins B to C, 30 mm
    Every piece is ready to cut.

    """
  expect_report(bend + "v 0 40 -30\nf 4 3 6 7\n", stdout, options: "--crease 60 --allowance 0")
}

test "a crease that she also marked is one seam" with scenarios {
  stdout = """
    Model: 4 triangles, 60 x 40 x 30 mm
    Piece A: 2 triangles, ready to cut, 0% strain
    Piece B: 2 triangles, ready to cut, 0% strain
    Seam 1: joins A to B, 40 mm
    Page 1: A, B
    Print 1 page of A4 at 100%.
    Every piece is ready to cut.

    """
  expect_pages(bend, stdout, marked: "seam 2 3", options: "--crease 30")
}

// The report and the file, for a run in which every piece is ready.
fn made_by(arguments: Str, name: Str) -> (Text, Text?) {
  outcome = run_command("{arguments} -o {name}")
  expect outcome.exit_code == 0
  (outcome.stdout, read_file(name))
}

test "a bucket helm is a wall and a lid, just as if she'd traced the lid" with scenarios {
  name = each("p.svg", "p.pdf")
  with_tool(() => {
    write_file("helm.obj", shapes.to_obj(shapes.bucket(20)))
    write_file("lid.txt", "seam around faces 41")
    found = made_by("helm.obj --crease 45", name)
    expect found.0.count("Piece ") == 2 and found.0.count("Seam ") == 2
    expect found == made_by("helm.obj --marks lid.txt", name)
  })
}

test "a model with no crease gets the same pattern, darts and all" with scenarios {
  name = each("p.svg", "p.pdf")
  with_tool(() => expect made_by("dome.obj --crease 60", name) == made_by("dome.obj", name))
}

test "a crease in a protected area is left whole, and that's no mistake" with scenarios {
  with_tool(() => {
    write_file("bend.obj", bend)
    write_file("keep.txt", each("protect faces 1 2", "protect within 1 of 60,20,0"))
    expect made_by("bend.obj --marks keep.txt --crease 45", "p.svg") == made_by("bend.obj", "p.svg")
  })
}

test "a crease is cut on a protected material's border, but not inside it" with scenarios {
  badge = """
    v 0 0 0\nv 60 0 0\nv 60 40 0\nv 0 40 0\nv 60 0 -30\nv 60 40 -30\nv 80 0 -30\nv 80 40 -30
    usemtl Material #25\nf 1 2 3 4\nf 2 5 6 3
    usemtl Material #26\nf 5 7 8 6
    """
  stdout = """
    Model: 6 triangles, 80 x 40 x 30 mm
    Piece A: 4 triangles, ready to cut, 0% strain
    Piece B: 2 triangles, ready to cut, 0% strain
    Seam 1: joins A to B, 40 mm
    Every piece is ready to cut.

    """
  expect_report(badge, stdout, marked: "protect Material #25\n", options: "--crease 45")
}

test "the file is as if she'd marked each crease that isn't protected, for any shape and angle" (
  kind: Kind,
  material: Material,
  margin: Margin,
  holes: List<u8>,
  seed: u64,
) with scenarios {
  var rng = random.new(seed)
  (shape, degrees) = (shapes.in_triangles(kind.model(holes)), 1 + 89 * rng.float())
  (surface, creased) = creases.find(shape, 1, degrees)
  corner = 1 + surface.starts[rng.below(surface.starts.size)]
  kept = each("", "protect within {rng.below(40)} of {corner}\n")
  seams = creased.map(edge => "seam {surface.starts[edge] + 1} {surface.end(edge) + 1}\n")
  traced = kept + seams.filter(line => shapes.accepts(surface, kept + line)).join("")
  options = "--stretch {100 * material.limit} --allowance {margin.width}"
  with_tool(() => {
    found = run_on(shapes.to_obj(shape), kept, "{options} --crease {degrees}")
    expect found == run_on(shapes.to_obj(shape), traced, options, out: "q.svg")
    expect read_file("p.svg") is some(file) and read_file("q.svg") == file
  })
}

test "a --crease that's out of range is refused, and leaves the old file alone" with scenarios {
  with_tool(() => {
    write_file("p.svg", "old")
    outcome =
      run_command("sheet.obj --crease {each("0", "0.999", "-45", "180.001", "181")} -o p.svg")
    expect outcome.exit_code == 2 and outcome.stderr.contains("--crease: has to be from 1 to 180")
    expect outcome.stdout == "" and read_file("p.svg") == "old"
  })
}
