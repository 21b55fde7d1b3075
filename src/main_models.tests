// How the command reads a model: its format, its outside, and where its faces are joined.
import server/scenarios { CommandResult, run_command, write_file }
import ./main { expect_report, read_sheet, run_on, with_tool }
import ./printout { area, length }

test "a text STL file in capitals is read" with scenarios {
  with_tool(() => {
    write_file(
      "plate.stl",
      """
        SOLID PLATE\nFACET NORMAL 0 0 1\nOUTER LOOP
        VERTEX 0 0 0\nVERTEX 1.0E+02 0 0\nVERTEX 0 50 0
        ENDLOOP\nENDFACET\nENDSOLID PLATE

        """,
    )
    stdout = """
      Model: 1 triangle, 100 x 50 x 0 mm
      Piece A: 1 triangle, ready to cut, 0% strain
      Every piece is ready to cut.

      """
    expect run_command("plate.stl -o p.svg") == CommandResult { stdout }
  })
}

test "a small backward face doesn't mirror a piece" with scenarios {
  // The last face is a tab, with three of the five triangles and under 2% of the area.
  tab = """
    v 0 0 0\nv 200 0 0\nv 200 50 0\nv 0 150 0\nv 205 5 0\nv 208 25 0\nv 205 45 0
    f 1 2 3\nf 1 3 4\nf 3 7 6 5 2
    """
  stdout = """
    Model: 5 triangles, 208 x 150 x 0 mm
    Piece A: 5 triangles, ready to cut, 0% strain
    Every piece is ready to cut.

    """
  with_tool(() => {
    expect run_on(tab) == CommandResult { stdout }
    [ring] = read_sheet().pieces[0].cuts else panic("it has no hole")
    sides = List.filled_by(ring.size - 1, i => length(ring[i..=i + 1]).round())
    first = sides.find(200) else panic("it has a side of 200 mm")

    // A ring that runs counterclockwise has a positive area.
    expect area([ring]) > 0 and sides[first..] + sides[..first] == [200, 7, 20, 20, 7, 224, 150]
  })
}

test "a crack of just 0.001 mm is closed" with scenarios {
  plate = """
    v 0 0 0\nv 100 0 0\nv 100 50 0\nv 0 50 0
    v 100.001 0 0\nv 200 0 0\nv 200 50 0\nv 100.001 50 0
    f 1 2 3 4\nf 5 6 7 8
    """
  stdout = """
    Model: 4 triangles, 200 x 50 x 0 mm
    Piece A: 4 triangles, ready to cut, 0% strain
    Every piece is ready to cut.

    """
  expect_report(plate, stdout, marked: "protect faces 1-2")
}

test "a crack of 0.002 mm stays open, and a face that's just a line is counted" with scenarios {
  plate = """
    v 0 0 0\nv 100 0 0\nv 100 50 0\nv 0 50 0
    v 100.002 0 0\nv 160 0 0\nv 160 50 0\nv 100.002 50 0
    f 1 2 3 4\nf 5 6 7 8\nf 1 2 2
    """
  stdout = """
    Model: 4 triangles, 160 x 50 x 0 mm
    Left out: 1 face with under three distinct corners
    Piece A: 2 triangles, ready to cut, 0% strain
    Piece B: 2 triangles, ready to cut, 0% strain
    Every piece is ready to cut.

    """
  expect_report(plate, stdout, marked: "protect faces 1-2\n")
}

test "two corners are one if a later corner is near them both" with scenarios {
  plate = """
    v 50 50 0\nv 0 0 0\nv 100 0 0\nf -3 -2 -1
    v 50.0012 50 0\nv 50 100 0\nv 0 0 0\nf -3 -2 -1
    v 50.0006 50 0\nv 100 0 0\nv 50 100 0\nf -3 -2 -1
    """
  stdout = """
    Model: 3 triangles, 100 x 100 x 0 mm
    Piece A: 3 triangles, ready to cut, 0% strain
    Every piece is ready to cut.

    """
  expect_report(plate, stdout, marked: "protect faces 1-3")
}

test "faces that meet at a T are one piece" with scenarios {
  // Vertex 7 is midway between 2 and 3.
  square = """
    v 0 0 0\nv 50 0 0\nv 50 100 0\nv 0 100 0\nv 100 0 0\nv 100 50 0\nv 50 50 0\nv 100 100 0
    f 1 2 3 4\nf 2 5 6 7\nf 7 6 8 3
    """
  stdout = """
    Model: 7 triangles, 100 x 100 x 0 mm
    Piece A: 7 triangles, ready to cut, 0% strain
    Every piece is ready to cut.

    """
  expect_report(square, stdout, marked: "protect within 30 of 50,50,0")
}

test "a seam runs through a T, and a face that touches at a point stays apart" with scenarios {
  plate = """
    v 0 0 0\nv 50 0 0\nv 50 100 0\nv 0 100 0\nv 120 0 0\nv 120 50 0\nv 50 50 0\nv 120 100 0
    f 1 2 3 4\nf 2 5 6 7\nf 7 6 8 3
    v 25 0 0\nv 10 -30 0\nv 40 -30 0\nf 9 10 11
    """
  stdout = """
    Model: 8 triangles, 120 x 130 x 0 mm
    Piece A: 4 triangles, ready to cut, 0% strain
    Piece B: 3 triangles, ready to cut, 0% strain
    Piece C: 1 triangle, ready to cut, 0% strain
    Seam 1: joins A to B, 100 mm
    Every piece is ready to cut.

    """
  expect_report(plate, stdout, marked: "seam around faces 1")
}

test "a fin on an edge that already has two faces is a loose piece" with scenarios {
  plate = """
    v 0 0 0\nv 50 0 0\nv 100 0 0\nv 0 100 0\nv 50 100 0\nv 100 100 0\nf 1 2 5 4\nf 2 3 6 5
    v 50 20 0\nv 50 80 0\nv 50 50 30\nf 7 8 9
    """
  stdout = """
    Model: 5 triangles, 100 x 100 x 30 mm
    Piece A: 4 triangles, ready to cut, 0% strain
    Piece B: 1 triangle, ready to cut, 0% strain
    Every piece is ready to cut.

    """
  expect_report(plate, stdout)
}

test "three faces that share an edge are refused" with scenarios {
  vanes = "v 0 0 0\nv 50 0 0\nv 0 50 0\nv 0 0 50\nv 0 -50 0\nf 1 2 3\nf 1 2 4\nf 1 2 5\n"
  with_tool(() => {
    refused = run_on(vanes)
    expect refused.exit_code == 2 and refused.stdout == "" and refused.stderr.contains("meet")
  })
}
