import ./drawing { Label }
import ./geometry { v2 }
import ./printout { distance }

const box = Extent { low: v2(10, 10), high: v2(20, 20) }

fn square(low: F64, high: F64) -> List<V2> {
  [v2(low, low), v2(high, low), v2(high, high), v2(low, high)]
}

test "a ring stays a ring if it's all inside, and otherwise its lines end at the box" {
  expect crop([:ring(:cut, square(12, 15))], box) == [:ring(:cut, square(2, 5))]
  expect crop([:ring(:cut, square(5, 15))], box) == [:line(:cut, [v2(5, 0), v2(5, 5), v2(0, 5)])]
  expect crop([:ring(:cut, square(0, 30))], box).is_empty()
}

test "a label or a dot is kept if any of it shows" {
  (x, count) = each((21.0, 2), (23.0, 0))
  label = Label { text: "12", at: v2(x, 15), height: 4 }
  dot = Shape.fill(0, square(-2, 2).map(point => point + label.at))
  expect crop([:label(label), dot], box).size == count
}

test "a box is reached by a piece that's in it or around it, but not by a hole around it" {
  expect reaches([square(12, 13)], box) and reaches([square(0, 30)], box)
  expect not reaches([square(0, 30), square(5, 25).reversed()], box)
  expect not reaches([[v2(0, 0), v2(19, 0), v2(0, 19)]], box)
}

type Coordinate = Int where 0 <= it <= 30

test "a cropped line is just the part that's in the box" (spots: List<(Coordinate, Coordinate)>) {
  line = spots.map(((x, y)) => v2(F64(x), F64(y)))
  runs = crop([:line(:seam, line)], box).map(shape => {
    :line(:seam, points) = shape.moved(box.low) else panic("it keeps its pen")
    copy points
  })

  for run in runs {
    expect run.all(at => Extent.around(box.center(), v2(10.001, 10.001)).has(at))
    expect every i in 1..run.size { distance(run[i - 1].mix(run[i], 0.3), [line]) < 1e-9 }
  }

  for i in 1..line.size {
    for at in List.filled_by(11, tenths => line[i - 1].mix(line[i], F64(tenths) / 10)) {
      if 10.001 < at.x < 19.999 and 10.001 < at.y < 19.999 { expect distance(at, runs) < 1e-9 }
    }
  }
}
