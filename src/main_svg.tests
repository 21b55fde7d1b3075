// The SVG sheet that the command writes, read back and measured: its size, its cutting lines, and
// that it shows the pattern.
import random
import server/scenarios { CommandResult, write_file }
import ./geometry { v3 }
import ./likeness { expect_alike }
import ./main { printed, printed_from, read_sheet, run_on, with_tool }
import ./marks
import ./mesh { Mesh }
import ./model { Model }
import ./pattern { Pattern }
import ./printout { area, distance, length }
import ./shapes { Kind, Margin, Material }

// The file gives positions to a micrometer.
fn is_about(measured: F64, wanted: F64) -> Bool { (measured - wanted).abs() <= 0.01 }

test "a square of 4 units is printed at full size, in every unit" with scenarios {
  (option, side) = each(
    ("", 4.0),
    ("--unit mm", 4.0),
    ("--unit cm", 40.0),
    ("--unit inch", 101.6),
    ("--unit m", 4000.0),
  )
  with_tool(() => {
    model = "v 0 0 0\nv 4 0 0\nv 4 4 0\nv 0 4 0\nf 1 2 3 4"
    [square] = printed_from(model, options: option).pieces else panic("it's one piece")
    expect is_about(length(square.cuts[0]), 4 * side) and is_about(area(square.cuts).sqrt(), side)
  })
}

test "the ruler is 100 mm long, with a tick at every 10" with scenarios {
  with_tool(() => {
    ruler = printed("sheet.obj --unit {each("mm", "inch")}").ruler
    (start, ticks) = (ruler[0][0], ruler[1..])
    expect is_about(length(ruler[0]), 100) and ticks.size == 11
    for i, tick in ticks { expect tick.all(at => is_about(at.x - start.x, F64(10 * i))) }
  })
}

test "the allowance is in millimeters, and lies outside a whole seam line" with scenarios {
  (option, allowance) = each(("", 5.0), ("--allowance 12.5", 12.5))
  with_tool(() => {
    pieces = printed("sheet.obj --marks seam.txt --unit cm {option}").pieces
    expect pieces.size == 2
    for i, width in [300.0, 100.0] {
      [seam] = pieces[i].seams else panic("it has one seam")
      expect is_about(length(seam), 400) and is_about(distance(seam[2], pieces[i].cuts), allowance)
      expect is_about(area(pieces[i].cuts) / 400, width + allowance)
    }
  })
}

test "a hole beside a slit is cut out, though the allowance reaches over it" with scenarios {
  // The hole is 4 mm square, and 2 mm from the slit.
  steps = [0.0, 50, 52, 56, 70, 100]
  var plate = shapes.grid(5, 5, (x, y) => v3(steps[x], steps[y], 0))
  _ = plate.faces.remove(12)
  with_tool(() => {
    [only] = printed_from(shapes.to_obj(plate), "seam 50,0,0 50,70,0", "--allowance 10").pieces
      else panic("it's one piece")
    expect only.black_lines().any(line => is_about(length(line), 16))
  })
}

test "a marked slit is cut, though there's no room for its allowances" with scenarios {
  with_tool(() => {
    write_file("slit.txt", "seam 3 18")
    [only] = printed("sheet.obj --marks slit.txt").pieces else panic("it's one piece")
    expect only.seams[0].all(at => distance(at, only.black_lines()) <= 0.01)
  })
}

test "a marked slit that ends at another seam is cut through that seam's allowance" with scenarios {
  with_tool(() => {
    write_file("slit.txt", "seam 2 22\nseam 12 14")
    [slit] = printed("sheet.obj --marks slit.txt").pieces[0].slits else panic("it has one slit")
    expect is_about(length(slit), 20 + 5)
  })
}

// A low pyramid with no base.
const peak = """
  v 50 0 0\nv 0 50 0\nv -50 0 0\nv 0 -50 0\nv 0 0 10
  f 1 2 5\nf 2 3 5\nf 3 4 5\nf 4 1 5
  """

test "a narrow dart is cut midway between its banks" with scenarios {
  with_tool(() => {
    stdout = """
      Model: 4 triangles, 100 x 100 x 10 mm
      Piece A: 4 triangles, ready to cut, 0% strain
      Seam 1: joins A to itself, 51 mm
      Every piece is ready to cut.

      """
    expect run_on(peak, options: "--stretch 0.1") == CommandResult { stdout }
    [only] = read_sheet().pieces else panic("it's one piece")
    (first, second) = (only.seams[0], only.seams[1])
    middle = [first[0].mix(second[1], 0.5), first[1].mix(second[0], 0.5)]
    expect distance(middle[0].mix(middle[1], each(0.0, 0.3, 0.9, 1.0)), only.black_lines()) <= 0.01
  })
}

test "a plain dome's darts are cut right to their tips" with scenarios {
  with_tool(() => {
    var misses = List<F64>()
    for piece in printed_from(shapes.to_obj(shapes.dome(12, 4))).pieces {
      // A dart's two banks come one after the other, and meet at its tip.
      for i in 1..piece.seams.size {
        if piece.numbers[i - 1].text != piece.numbers[i].text { continue }
        (first, second) = (piece.seams[i - 1], piece.seams[i])
        tip = first.first_where(at => second.has(at)) else panic("the banks meet")
        misses.push(distance(tip, piece.black_lines()).round_to(2))
      }
    }

    expect misses == List.filled(10, 0.0)
  })
}

// A plate of 100 mm, whose first face has these corners, counterclockwise from the bottom left.
fn plate_with(corners: Str, other_faces: Str) -> Text {
  "v 0 0 0\nv 100 0 0\nv 100 100 0\nv 0 100 0\n{corners}\nf 5 6 7 8\n{other_faces}"
}

test "a hole or a slot is cut for the piece that goes in it, though it's narrow" with scenarios {
  sides = "f 6 2 3 7\nf 3 4 8 7\nf 4 1 5 8\n"
  (plate, triangles, seam_length) = each(
    (plate_with("v 46 46 0\nv 54 46 0\nv 54 54 0\nv 46 54 0", "f 1 2 6 5\n{sides}"), 8, 32),
    (plate_with("v 47 0 0\nv 53 0 0\nv 53 60 0\nv 47 60 0", sides), 6, 126),
  )
  with_tool(() => {
    stdout = """
      Model: {triangles + 2} triangles, 100 x 100 x 0 mm
      Piece A: {triangles} triangles, ready to cut, 0% strain
      Piece B: 2 triangles, ready to cut, 0% strain
      Seam 1: joins A to B, {seam_length} mm
      Every piece is ready to cut.

      """
    expect run_on(plate, "seam around faces 1") == CommandResult { stdout }
    large = read_sheet().pieces[0]
    expect large.seams[0].all(at => distance(at, large.black_lines()) <= 10)
  })
}

test "a keyhole's neck is cut through, though it's near a cutting line at each end" with scenarios {
  // The neck is 6 mm wide and 4 mm long. It leads from the rim to a hole that's 40 mm square.
  (xs, ys) = ([0.0, 30, 47, 53, 70, 100], [0.0, 4, 44, 100])
  with_tool(() => {
    plate = shapes.to_obj(shapes.grid(5, 3, (x, y) => v3(xs[x], ys[y], 0)))
    large = printed_from(plate, "seam around faces 3 7-9").pieces[0]
    expect large.cuts.size == 2 and large.slits.any(slit => {
      large.cuts.all(ring => slit.any(at => distance(at, [ring]) <= 0.01))
    })
  })
}

test "a shallow notch is cut, though all of it is near the line across its mouth" with scenarios {
  // It's 6 mm wide and 8 mm deep.
  with_tool(() => {
    corners = "v 47 0 0\nv 53 0 0\nv 53 8 0\nv 47 8 0"
    plate = plate_with(corners, "f 6 2 3 7\nf 3 4 8 7\nf 4 1 5 8\n")
    large = printed_from(plate, "seam around faces 1").pieces[0]
    expect large.seams[0].all(at => distance(at, large.black_lines()) <= 6.01)
  })
}

fn expect_shown(shape: Model, marked: Str, limit: F64, allowance: F64) {
  surface = Mesh(shape)
  whole = Pattern(surface, marks.parse(marked, surface, Map()), limit)
  with_tool(() => {
    options = "--stretch {100 * limit} --allowance {allowance}"
    sheet =
      printed_from(shapes.to_obj(shape), marked, options, if whole.is_ready() { 0 } else { 1 })
    expect_alike(sheet, whole, allowance)
  })
}

type Mark = seam(u8, u8) | protect(u8, u8)

test "the file shows the pattern, for any shape, holes, marks and allowance" (
  kind: Kind,
  material: Material,
  margin: Margin,
  holes: List<u8>,
  wanted: List<Mark>,
) with scenarios {
  shape = kind.model(holes)
  surface = Mesh(shape) catch _ { return }
  vertices = shape.vertices.size
  drawn = wanted.map(mark => match mark {
    :seam(from, to) => "seam {1 + Int(from) % vertices} {1 + Int(to) % vertices}\n"
    :protect(center, radius) => "protect within {radius / 4} of {1 + Int(center) % vertices}\n"
  })

  expect_shown(shape, shapes.accepted_marks(surface, drawn), material.limit, margin.width)
}

test "the file shows a plate whose holes and slits are within an allowance of each other" (
  seed: u64,
) with scenarios {
  var rng = random.new(seed)
  var plate = shapes.crumpled(6, F64(rng.below(4)), seed)
  for _ in 0..4 { _ = plate.faces.remove(rng.below(plate.faces.size)) }
  drawn = List.filled_by(3, _ => "seam {1 + rng.below(49)} {1 + rng.below(49)}\n")
  expect_shown(plate, shapes.accepted_marks(Mesh(plate), drawn), 0.03, 1 + 24 * rng.float())
}

test "the file shows a plate with insets of any shape, for any allowance" (seed: u64)
    with scenarios {
  var rng = random.new(seed), steps: List<F64> = [0]
  for i in 0..6 { steps.push(steps[i] + [1.0, 4, 9, 25][rng.below(4)]) }
  slant = F64(rng.below(3))
  plate = shapes.grid(6, 6, (x, y) => v3(steps[x] + slant * steps[y], steps[y], 0))
  faces = List.filled_by(1 + rng.below(14), _ => "{1 + rng.below(36)}")
  expect_shown(plate, "seam around faces {faces.join(" ")}", 0.03, [0.5, 2, 5, 30][rng.below(4)])
}

test "the file shows a pattern with many darts" with scenarios {
  expect_shown(each(shapes.dome(16, 5), shapes.ball(10, 6)), "", 0.03, each(0.0, 5.0))
}

test "the file shows a piece that's nearly symmetric, or that has only a short seam"
    with scenarios {
  (shape, marked, limit, allowance) = each(
    (shapes.scaled(shapes.tube(7, 3), 0.1, 1), "seam 11 3", 0.5, 1.5),
    (shapes.scaled(shapes.sheet(5), 3, 1), "seam 34 28 25", 0.5, 0.0),
    (
      shapes.scaled(Kind.saddle.model([29, 41, 130, 109, 220, 5, 200, 218]), 0.1, 1),
      "protect within 10 of 2\nseam 10 15\nseam 28 27\nseam 18 17\nseam 16 15",
      0.0001,
      12.0,
    ),
  )
  expect_shown(shape, marked, limit, allowance)
}

test "with no marks, darts may go anywhere" with scenarios {
  whole = shapes.pattern_of(shapes.dome(8, 3))
  with_tool(() => expect_alike(printed("dome.obj"), whole, 5))
}

test "a slit doesn't run on along a hole's wall, and into the piece" with scenarios {
  steps = [0.0, 1, 11, 15, 40, 41, 42]
  plate = shapes.grid(6, 6, (x, y) => v3(steps[x], steps[y], 0))
  expect_shown(plate, "seam around faces 4 9 11 32", 0.01, 1.5)
}

test "what's midway between two far banks isn't cut, if it's just an allowance" with scenarios {
  expect_shown(shapes.ball(10, 6), "seam 67 56 45 34 23 12 1\nseam around faces 7 48 58", 0.03, 1.5)
}

test "a slit is joined up, though the nearest cutting line is behind the piece" with scenarios {
  var plate = shapes.scaled(shapes.crumpled(7, 8, 18758), 1.018940742988725, 0.25704488200080355)
  for face in [41, 40, 16, 7, 5] { _ = plate.faces.remove(face) }
  seams = "seam 62 53 44 36 27\nseam around faces 7 15 37\nseam 42 43 36 29 30 23 15"
  expect_shown(plate, seams, 0.01, 40)
}

test "a notch is cut, though its walls face each other for only a short way" with scenarios {
  saddle = shapes.scaled(shapes.saddle(5), 1.067289638421831, 0.43184397698856814)
  expect_shown(saddle, "seam around faces 3 8 11 13 17 21\nseam around faces 11 16 25", 0.01, 5)
}

test "on a cramped piece, a number is still nearest to its own seam" with scenarios {
  marked = "protect within 16 of 4\nseam 14 13\nseam 13 8"
  expect_shown(shapes.crumpled(5, 10, 10), marked, 0.03, 1.5)
}

test "both banks get the same notches, however their lengths round" with scenarios {
  // These steps add up to 45 from one end, and to a hair more from the other.
  strip = shapes.grid(2, 3, (x, y) => v3(F64(20 * x), [0.0, 0.1, 0.3, 45.0][y], 0))
  expect_shown(strip, "seam 2 11", 0.03, 5)
}
