type Side = Int where 1 <= it <= 100

test "every drawing is on a sheet, clear of the others" (sizes: List<(Side, Side)>) {
  drawings = sizes.map(((width, height)) => {
    span = v2(F64(width), F64(height))
    Drawing { span, shapes: [:line(:cut, [V2.zero(), span])] }
  })

  sheets = each(pack(drawings, span => span.max(v2(70, 90))), [pack_together(drawings)])
  expect sheets.sum(sheet => sheet.shapes.size) == sizes.size
  for sheet in sheets {
    boxes = sheet.shapes.filter_map(shape => if shape is :line(_, ends) {
      (ends[0], ends[1])
    } else {
      none
    })

    for i, (low, high) in boxes {
      expect low.x >= 0 and low.y >= 0 and high.x <= sheet.span.x and high.y <= sheet.span.y
      for (other_low, other_high) in boxes[..i] {
        common = high.min(other_high) - low.max(other_low)
        expect common.x <= 0 or common.y <= 0
      }
    }
  }
}
