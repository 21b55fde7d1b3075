type Side = Int where 1 <= it <= 100

// A drawing that runs from corner to corner.
fn slash(span: V2) -> Drawing { Drawing { span, shapes: [:line(:cut, [V2.zero(), span])] } }

// Each drawing may lie down or stand up.
fn on_sheets(drawings: [Drawing], span: V2) -> List<Drawing> {
  choices: List<List<V2>> =
    drawings.map(picture => [picture.span, v2(picture.span.y, picture.span.x)])
  var sheets = List<Drawing>()
  for i, spot in pack(choices, span) {
    sheets.grow_to(spot.sheet + 1, Drawing { span })
    sheets[spot.sheet].add(slash(choices[i][spot.choice]), spot.at)
  }

  sheets
}

test "every drawing is on a sheet, clear of the others" (sizes: List<(Side, Side)>) {
  drawings = sizes.map(((width, height)) => slash(v2(F64(width), F64(height))))
  sheets = each(on_sheets(drawings, v2(100, 120)), [pack_together(drawings)])
  expect sheets.sum(sheet => sheet.shapes.size) == sizes.size
  for sheet in sheets {
    boxes = sheet.shapes.filter_map(shape => if shape is :line(_, ends) {
      (ends[0], ends[1])
    } else {
      none
    })

    for i, (low, high) in boxes {
      expect low.x >= 0 and low.y >= 0 and high.x <= sheet.span.x and high.y <= sheet.span.y
      for (other_low, other_high) in boxes[..i] {
        common = high.min(other_high) - low.max(other_low)
        expect common.x <= 0 or common.y <= 0
      }
    }
  }
}
