// These tests run the real main on a simulated machine.
import server/scenarios {
  CommandResult, check_all_or_nothing, check_concurrent, read_file, run_command, write_file,
}
import ./shapes

fn with_tool(scene: fn()) {
  (sheet, dome) = (shapes.to_obj(shapes.sheet(4)), shapes.to_obj(shapes.dome(8, 3)))
  files: List<(Str, Str)> = [
    ("sheet.obj", sheet),
    ("dome.obj", dome),
    ("model.svg", sheet),
    ("seam.txt", "seam 2 22"),
    ("all.txt", "protect faces 1-24"),
    ("clash.txt", "seam 2 22\nprotect faces 1 2"),
  ]
  scenarios.run(main, autostart: false, files: files.map(x => (x.0, x.1.bytes)), scene)
}

test "writes a pattern and says what's in it" with scenarios {
  with_tool(() => {
    stdout = """
      Model: 32 triangles, 400 x 400 x 0 mm
      Piece A: 24 triangles, ready to cut, 0% strain
      Piece B: 8 triangles, ready to cut, 0% strain
      Seam 1: joins A to B, 400 mm
      Every piece is ready to cut.

      """
    expect run_command("sheet.obj --marks seam.txt --unit cm -o p.svg") == CommandResult { stdout }
    expect read_file("p.svg")?.count(">1</text>") == 2
  })
}

test "a piece that isn't ready is drawn, but not to be cut, and the exit code is 1" with scenarios {
  with_tool(() => {
    stiff = run_command("dome.obj --marks all.txt -o p.svg")
    expect stiff.exit_code == 1 and not stiff.stdout.contains("ready to cut")
    file = read_file("p.svg") else ""
    expect file.contains("DO NOT CUT") and not file.contains("ready to cut")
    expect run_command("dome.obj --marks all.txt -o p.svg --stretch 40").exit_code == 0
  })
}

test "a closed model that's protected all over gets only a caption, and isn't ready"
    with scenarios {
  with_tool(() => {
    write_file("ball.obj", shapes.to_obj(shapes.ball(6, 4)))
    outcome = run_command("ball.obj --marks all.txt -o p.svg --allowance {each(0, 5)}")
    expect outcome.exit_code == 1 and outcome.stdout.contains("Piece A: 36 triangles, NOT READY")
    expect read_file("p.svg")?.count(">A: NOT READY") == 1
  })
}

test "a mistake is explained, and nothing is written" with scenarios {
  (arguments, exit_code, message) = each(
    ("none.obj -o p.svg", 2, "none.obj: no such file or folder"),
    ("seam.txt -o p.svg", 2, "seam.txt: there are no triangles in it"),
    ("sheet.obj --marks clash.txt -o p.svg", 2, "clash.txt: line 1: this seam crosses a protected"),
    ("model.svg -o model.svg", 2, "model.svg: --out would overwrite it"),
    ("sheet.obj -o p.svg --stretch 0", 2, "has to be from 0.01 to 100"),
    ("sheet.obj -o p.svg --allowance -1", 2, "has to be from 0 to 1000"),
    ("sheet.obj -o nowhere/p.svg", 3, "no such file or folder"),
  )
  with_tool(() => {
    outcome = run_command(arguments)
    expect outcome.exit_code == exit_code and outcome.stderr.contains(message)
    expect outcome.stdout == "" and read_file("p.svg") is none
  })
}

test "whatever fails, the file is the old pattern or the new one" with scenarios {
  with_tool(() => {
    expect run_command("sheet.obj -o p.svg").exit_code == 0
    check_all_or_nothing("sheet.obj --marks seam.txt -o p.svg")
  })
}

test "two runs that write one file act as if one ran after the other" with scenarios {
  with_tool(() => check_concurrent("sheet.obj -o p.svg", "sheet.obj --marks seam.txt -o p.svg"))
}
