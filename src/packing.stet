// Arranges drawings on sheets, so that no two of them overlap.
import ./drawing { Drawing }
import ./geometry { V2, v2 }

// `corner` is how far right and down a space is from its sheet's top left corner.
data Space { sheet: Int, corner: V2, span: V2 }

// `choice` says which of its spans a drawing has, and `at` is where its origin goes on its sheet.
pub data Spot { sheet: Int, choice: Int, at: V2 }

// Each drawing has a choice of spans, which all fit on an empty sheet. The first that suits is
// used.
pub fn pack(choices: [List<V2>], sheet: V2) -> List<Spot> {
  spaces = allot(choices, sheet)
  List.filled_by(spaces.size, i => {
    choice = choices[i].find(spaces[i].span) else panic("a space has one of its drawing's spans")
    Spot { sheet: spaces[i].sheet, choice, at: spaces[i].origin(sheet) }
  })
}

// Uses one sheet, roughly square, of whatever size it takes.
pub fn pack_together(drawings: [Drawing]) -> Drawing {
  var width = (1.3 * drawings.sum(picture => picture.span.x * picture.span.y)).sqrt()
  for picture in drawings { width = max(width, picture.span.x) }
  var sheet = Drawing { span: V2.zero() }
  spaces = allot(drawings.map(picture => [picture.span]), v2(width, F64.infinity()))
  for space in spaces { sheet.span = sheet.span.max(space.corner + space.span) }
  for index, space in spaces { sheet.add(drawings[index], space.origin(sheet.span)) }
  sheet
}

fn Space.origin(self, sheet: V2) -> V2 { v2(@corner.x, sheet.y - @corner.y - @span.y) }

// From the tallest down, each drawing takes the corner of the smallest space that holds it.
fn allot(choices: [List<V2>], sheet: V2) -> List<Space> {
  var allotted = choices.map(spans => Space { sheet: 0, corner: V2.zero(), span: spans[0] })
  var free = List<Space>(), sheet_count = 0
  for index in List.filled_by(choices.size, i => i).sorted_by(i => -choices[i][0].y) {
    spans = choices[index]
    if not free.any(space => space.holds_any(spans)) {
      free.push(Space { sheet: sheet_count, corner: V2.zero(), span: sheet })
      sheet_count += 1
    }

    best = free.find_min_by(space => (not space.holds_any(spans), space.span.x * space.span.y))
      else panic("there is a space")
    room = free.swap_remove(best)
    span = spans.first_where(span => room.holds(span)) else panic("it fits on an empty sheet")
    allotted[index] = Space { ..room, span }
    (right, down) = (v2(span.x, 0), v2(0, span.y))
    free.push(Space { ..room, corner: room.corner + right, span: v2(room.span.x, span.y) - right })
    free.push(Space { ..room, corner: room.corner + down, span: room.span - down })
  }

  allotted
}

fn Space.holds_any(self, spans: [V2]) -> Bool { spans.any(span => @holds(span)) }

fn Space.holds(self, span: V2) -> Bool { span.x <= @span.x and span.y <= @span.y }
