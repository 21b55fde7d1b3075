import ./figure { Figure, plate }
import ./polygon { Extent }
import ./tiling { tiled }

test "a map has the outline under the numbered pages, and no seam's number" {
  chest = plate(350, 500)
  seam_number = Shape.label(Label { text: "1", at: v2(9, 9), height: 4.5 })
  tiles = tiled(Figure { ..chest, shapes: chest.shapes + [seam_number] })
  shapes = draw_map(Tiling { ..tiles, piece: 2 }, 7, 0)
  labels = shapes.filter_map(shape => if shape is :label(label) { label } else { none })
  expect labels.map(label => label.text) == ["7", "8", "9", "10", "C", "Not to scale"]
  expect labels[0].at.x < labels[1].at.x and labels[0].at.y > labels[2].at.y

  :ring(:map, outline) = shapes[0] else panic("the outline comes first")
  drawn = Extent.of(outline)
  expect (drawn.span().x / drawn.span().y).is_near(350.0 / 500, 0.001)
  expect (drawn.center() - labels[0].at.mix(labels[3].at, 0.5)).length() < 0.001
}

test "six maps fit in a frame, clear of each other" {
  tiles = tiled(each(plate(350, 500), plate(20_000, 30), plate(3000, 200), plate(4000, 4000)))
  boxes = List.filled_by(6, slot => {
    Extent.of(draw_map(tiles, 100, slot).flat_map(shape => match shape {
      :line(_, points) | :ring(_, points) | :fill(_, points) => copy points
      :label(label) => label.printed_box().corners()
    }))
  })

  for i, box in boxes {
    expect box.low.x > 0 and box.low.y > 0 and box.high.x < 190 and box.high.y < 267
    expect not boxes[..i].any(other => other.meets(box))
  }
}
