// How the command reads a file of marks, and the seams and areas that it then has.
import random
import server/scenarios { CommandResult, run_command, write_file }
import ./geometry { v3 }
import ./main { expect_report, printed, printed_from, run_on, with_tool }
import ./model { Model }
import ./printout { area }
import ./shapes

test "marks whose lines end in CR aren't lost in their first comment" with scenarios {
  with_tool(() => {
    write_file("mac.txt", "# My marks\rprotect faces 1-24\r")
    expect run_command("dome.obj --marks mac.txt -o p.svg").exit_code == 1
  })
}

test "marks that were saved as UTF-16 are read" with scenarios {
  with_tool(() => {
    write_file("wide.txt", concat([[0xff, 0xfe], "s\0e\0a\0m\0 \02\0 \02\02\0"]))
    plain = run_command("sheet.obj --marks seam.txt -o p.svg")
    expect run_command("sheet.obj --marks wide.txt -o q.svg") == plain
  })
}

test "the marks' positions and distances are in the model's unit" with scenarios {
  (unit, millimeters) = each(("mm", 1.0), ("cm", 10.0), ("inch", 25.4))
  with_tool(() => {
    // The seam runs across the sheet, 10 units from the area's center.
    seam = "seam 30,0,0 30,40,0"
    write_file("near.txt", "protect within 9.9 of 40,20,0\n{seam}")
    write_file("over.txt", "protect within 10.1 of 40,20,0\n{seam}")
    pieces = printed("sheet.obj --marks near.txt --unit {unit} --allowance 0").pieces
    expect pieces.map(piece => (area(piece.cuts) / millimeters.powi(2)).round()) == [1200, 400]
    refused = run_command("sheet.obj --marks over.txt --unit {unit} -o q.svg")
    expect refused.exit_code == 2 and refused.stderr.contains("crosses a protected area")
  })
}

test "a protected spot is where she says, however far that is from a vertex" with scenarios {
  with_tool(() => {
    square = "v 0 0 0\nv 100 0 0\nv 100 100 0\nv 0 100 0\nf 1 2 4\nf 2 3 4\n"
    (marked, message) = each(
      ("protect within 30 of 49,49,0\nseam 2 4\n", "line 2: this seam crosses a protected area"),
      ("protect within 10 of 0,0,40\n", "line 1: this area is empty"),
    )
    refused = run_on(square, marked)
    expect refused.exit_code == 2 and refused.stdout == "" and refused.stderr.contains(message)

    stdout = """
      Model: 2 triangles, 100 x 100 x 0 mm
      Piece A: 1 triangle, ready to cut, 0% strain
      Piece B: 1 triangle, ready to cut, 0% strain
      Seam 1: joins A to B, 141.4 mm
      Every piece is ready to cut.

      """
    expect run_on(square, "protect within 5 of 70,10,0\nseam 2 4\n") == CommandResult { stdout }
  })
}

// A strip of 10 mm squares, each with a name of its own. Its marks put a seam around the first.
fn write_named_strip(keyword: Str, names: [List<u8>]) {
  strip = shapes.grid(names.size, 1, (x, y) => v3(F64(10 * x), F64(10 * y), 0))
  var file = shapes.to_obj(Model { vertices: strip.vertices }).into_bytes()
  for face, name in names {
    file += concat([keyword, " ", name, "\n", shapes.to_obj(Model { faces: [strip.faces[face]] })])
  }

  write_file("named.obj", file)
  write_file("named.txt", concat(["seam around ", names[0], " # this one\n"]))
}

test "two materials whose names are nearly the same are two areas" with scenarios {
  // The second pair are the Russian for "top" and "face", as older Windows programs write them.
  names: List<List<u8>> = each(
    [copy "Material #25".bytes, copy "Material #26".bytes],
    [[0xe2, 0xe5, 0xf0, 0xf5], [0xeb, 0xe8, 0xf6, 0xee]],
  )
  with_tool(() => {
    write_named_strip("usemtl", names + List.filled(2, copy "rest".bytes))
    outcome = run_command("named.obj --marks named.txt -o p.svg")
    expect outcome.stdout.contains("Piece B: 2 triangles") and outcome.stdout.count("Seam") == 1
  })
}

test "an area is just the faces with its name, whatever bytes the names have" (seed: u64)
    with scenarios {
  var rng = random.new(seed), names = List<List<u8>>()
  fragments: List<List<u8>> = ["1", "2", " #1", " #a", "#1", " b", "é", "\\"].map(
    text => copy text.bytes
  ) + [[0xfc], [0x93, 0xaa]]
  while names.size < 6 {
    var name = copy "part".bytes
    for _ in 0..=rng.below(2) { name += fragments[rng.below(fragments.size)] }
    names.push_unique(name)
  }

  // Each word of a `g` line is also a group, so there a name may rightly cover other faces.
  is_a_word_of_another = names[1..].any(name => name.words().any(word => word == names[0]))
  keyword = each("o", "usemtl", "g")
  if keyword == "g" and is_a_word_of_another { return }
  with_tool(() => {
    write_named_strip(keyword, names)
    report = run_command("named.obj --marks named.txt -o p.svg").stdout
    expect report.contains("Piece A: 10 triangles") and report.contains("Piece B: 2 triangles")
  })
}

test "a group's name also takes in a group that has it as a word" with scenarios {
  strip = """
    v 0 0 0\nv 30 0 0\nv 50 0 0\nv 150 0 0\nv 0 40 0\nv 30 40 0\nv 50 40 0\nv 150 40 0
    g Visor\nf 1 2 6 5\ng Visor Frame\nf 2 3 7 6\ng Shell\nf 3 4 8 7
    """
  stdout = """
    Model: 6 triangles, 150 x 40 x 0 mm
    Piece A: 2 triangles, ready to cut, 0% strain
    Piece B: 4 triangles, ready to cut, 0% strain
    Seam 1: joins A to B, 40 mm
    Every piece is ready to cut.

    """
  expect_report(strip, stdout, marked: "seam around Visor # both groups\n")
}

test "a seam along the rim is refused" with scenarios {
  plate = shapes.to_obj(shapes.grid(2, 2, (x, y) => v3(F64(50 * x), F64(40 * y), 0)))
  with_tool(() => {
    refused = run_on(plate, "seam 0,0,0 100,0,0\n")
    expect refused.exit_code == 2 and refused.stdout == "" and refused.stderr.contains("nothing")
  })
}

test "a seam goes straight across a visor's opening, and is a seam on each side" with scenarios {
  xs = [0.0, 3, 5, 7, 12]
  var visor = shapes.grid(4, 3, (x, y) => v3(xs[x], F64(3 * y), 0))
  visor.faces.remove_range(5, 7)
  stdout = """
    Model: 20 triangles, 120 x 90 x 0 mm
    Piece A: 10 triangles, ready to cut, 0% strain
    Piece B: 10 triangles, ready to cut, 0% strain
    Seam 1: joins A to B, 30 mm
    Seam 2: joins A to B, 30 mm
    Every piece is ready to cut.

    """
  expect_report(shapes.to_obj(visor), stdout, marked: "seam 5,0,0 5,9,0\n", options: "--unit cm")
}

test "a slanting seam doesn't dodge a protected spot by way of the rim" with scenarios {
  with_tool(() => {
    plate = shapes.to_obj(shapes.scaled(shapes.sheet(10), 2, 2))
    refused = run_on(plate, "seam 0,20,0 200,200,0\nprotect within 30 of 100,110,0")
    expect refused.exit_code == 2 and refused.stdout == "" and refused.stderr.contains("protected")
  })
}

test "a plate is cut along either diagonal" with scenarios {
  with_tool(() => {
    plate = shapes.to_obj(shapes.scaled(shapes.sheet(10), 2, 2))
    diagonal = each("seam 0,0,0 200,200,0", "seam 200,0,0 0,200,0")
    pieces = printed_from(plate, diagonal, "--allowance 0").pieces
    expect pieces.size == 2 and pieces.all(piece => area(piece.cuts).is_near(20_000, 2001))
  })
}

test "a seam steps across a plate, to reach both its points" with scenarios {
  plate = shapes.in_triangles(shapes.grid(2, 3, (x, y) => v3(F64(50 * x), F64(50 * y), 0)))
  stdout = """
    Model: 12 triangles, 100 x 150 x 0 mm
    Piece A: 6 triangles, ready to cut, 0% strain
    Piece B: 6 triangles, ready to cut, 0% strain
    Seam 1: joins A to B, 150 mm
    Every piece is ready to cut.

    """
  expect_report(shapes.to_obj(plate), stdout, marked: "seam 0,50,0 100,100,0")
}
