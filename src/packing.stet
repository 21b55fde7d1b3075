// Arranges drawings on sheets, so that no two of them overlap.
import ./drawing { Drawing }
import ./geometry { V2, v2 }

// `corner` is how far right and down a space is from its sheet's top left corner.
data Space { sheet: Int, corner: V2, span: V2 }

// `sheet_for` gives the size of a new sheet, for a drawing that fits on none of the others.
pub fn pack(drawings: [Drawing], sheet_for: fn(V2) -> V2) -> List<Drawing> {
  var sheets = List<Drawing>()
  for index, space in allot(drawings, edit sheets, sheet_for) {
    place(edit sheets[space.sheet], drawings[index], space)
  }

  sheets
}

// Uses one sheet, roughly square, of whatever size it takes.
pub fn pack_together(drawings: [Drawing]) -> Drawing {
  var width = (1.3 * drawings.sum(picture => picture.span.x * picture.span.y)).sqrt()
  for picture in drawings { width = max(width, picture.span.x) }
  var endless = List<Drawing>(), sheet = Drawing { span: V2.zero() }
  spaces = allot(drawings, edit endless, _ => v2(width, F64.infinity()))
  for space in spaces { sheet.span = sheet.span.max(space.corner + space.span) }
  for index, space in spaces { place(edit sheet, drawings[index], space) }
  sheet
}

fn place(edit sheet: Drawing, picture: Drawing, space: Space) {
  sheet.add(picture, v2(space.corner.x, sheet.span.y - space.corner.y - picture.span.y))
}

// From the tallest down, each drawing takes the corner of the smallest space that holds it.
fn allot(drawings: [Drawing], edit sheets: List<Drawing>, sheet_for: fn(V2) -> V2) -> List<Space> {
  var allotted = drawings.map(picture => Space { sheet: 0, corner: V2.zero(), span: picture.span })
  var free = List<Space>()
  for index in List.filled_by(drawings.size, i => i).sorted_by(i => -drawings[i].span.y) {
    span = drawings[index].span
    if not free.any(space => space.holds(span)) {
      free.push(Space { sheet: sheets.size, corner: V2.zero(), span: sheet_for(span) })
      sheets.push(Drawing { span: sheet_for(span) })
    }

    best = free.find_min_by(space => (not space.holds(span), space.span.x * space.span.y))
      else panic("there is a space")
    room = free.swap_remove(best)
    allotted[index] = Space { ..room, span }
    (right, down) = (v2(span.x, 0), v2(0, span.y))
    free.push(Space { ..room, corner: room.corner + right, span: v2(room.span.x, span.y) - right })
    free.push(Space { ..room, corner: room.corner + down, span: room.span - down })
  }

  allotted
}

fn Space.holds(self, span: V2) -> Bool { span.x <= @span.x and span.y <= @span.y }
