// A pattern on numbered pages: the divided pieces, then the small ones, and then the maps.
import ./drawing { Label, Shape, gray, has_cut, note, red, ruler }
import ./geometry { V2, v2 }
import ./maps { draw_map, maps_per_page }
import ./paper { Page, Paper }
import ./pattern { Pattern }
import ./polygon { Extent }
import ./sharing { Small, share }
import ./stencil { figure_of }
import ./tiles { draw_tile }
import ./tiling { Tiling }

pub const max_pages = 500  // More than this is probably a wrong unit.

pub type TooManyPages {}

// The pages of one divided piece, or one shared page, or the maps, which have no `pieces`.
pub data Section { pieces: List<Int>, pages: List<Page> }

spec fn Section.cuts_only_for_ready(self, whole: Pattern) -> Bool {
  @pieces.any(piece => has_ready(whole, piece)) or not @has_cut()
}

spec fn Section.has_cut(self) -> Bool { @pages.any(page => page.has_cut()) }

spec fn has_ready(whole: Pattern, piece: Int) -> Bool {
  whole.pieces.get(piece) is some(made) and made.is_ready()
}

pub data Booklet { size: Paper, sections: List<Section> }

pub fn Booklet.pages(self) -> List<Page> { @sections.flat_map(section => section.pages) }

pub fn Booklet.new(whole: Pattern, allowance: F64, size: Paper) -> Booklet {
  // A page has a line to cut along only if a ready piece is on it, so a page of maps has none.
  claim if succeeds {
    result.sections.all(section => section.cuts_only_for_ready(whole))
  }

  frame = size.frame()
  (divided, smalls) = sort_out(whole, allowance, frame)
  sheets = share(smalls, frame)
  total = count_tiles(divided) + sheets.size + divided.size.ceil_div(maps_per_page)
  if total > max_pages { fail TooManyPages {} }

  var sections = List<Section>(), atlas = List<Page>(), next = 1
  for i, tiles in divided {
    footer = heading(tiles, whole.pieces[tiles.piece].is_ready(), frame)
    pages = tiles.cells.map(cell => Page { framed: draw_tile(tiles, cell, next), footer })
    sections.push(Section { pieces: [tiles.piece], pages })
    if i % maps_per_page == 0 { atlas.push(Page { framed: [] }) }
    atlas[i / maps_per_page].framed += draw_map(tiles, next, i % maps_per_page)
    next += tiles.cells.size
  }

  for sheet in sheets {
    sections.push(Section { pieces: sheet.pieces, pages: [Page { framed: sheet.picture.shapes }] })
  }

  if not atlas.is_empty() { sections.push(Section { pieces: [], pages: atlas }) }
  number_pages(edit sections, total, frame)
  Booklet { size, sections }
}

// Which pieces are divided, and which aren't. It gives up as soon as there are too many pages.
fn sort_out(whole: Pattern, allowance: F64, frame: V2) -> (List<Tiling>, List<Small>) {
  claim if succeeds {
    result.0.all(tiles => has_ready(whole, tiles.piece) or not has_cut(tiles.shown.shapes))
      and result.1.all(small => has_ready(whole, small.piece) or not small.has_cut())
  }

  var divided = List<Tiling>(), smalls = List<Small>()
  for piece in 0..whole.pieces.size {
    var shown = figure_of(whole, piece, allowance)
    if whole.pieces[piece].verdict is :flips { shown = shown.as_drawn() }

    // No page shows more of a piece's length than its diagonal. One that's coiled up on the model
    // can be kilometers long, and would have millions of poses.
    length = Extent.of(shown.outermost).span().max_abs_component()
    if length > F64(max_pages) * frame.length() { fail TooManyPages {} }

    poses = shown.poses()
    if Small.of(piece, shown, poses, frame) is some(small) {
      smalls.push(small)
    } else {
      divided.push(Tiling.of(piece, shown, poses, frame))
      if count_tiles(divided) > max_pages { fail TooManyPages {} }
    }
  }

  (divided, smalls)
}

fn count_tiles(divided: [Tiling]) -> Int { divided.sum(tiles => tiles.cells.size) }

// The footer's upper line says which piece a page is part of. In the frame, it would cover that
// piece.
fn heading(tiles: Tiling, is_ready: Bool, frame: V2) -> List<Shape> {
  caption = Shape.label(Label { ..tiles.shown.caption, at: v2(2, 7) })
  if is_ready { [caption] } else { [caption, note("DO NOT CUT", v2(frame.x - 30, 7), 4, red)] }
}

// The footer's lower line has the ruler and the page's number.
fn number_pages(edit sections: List<Section>, total: Int, frame: V2) {
  claim sections.size == old sections.size and every i, section in sections {
    section.pieces == (old sections)[i].pieces
      and if section.has_cut() { (old sections)[i].has_cut() }
  }

  var number = 0
  for edit section in sections {
    for edit page in section.pages {
      number += 1
      page.footer += ruler().shapes
        + [note("Page {number} of {total}", v2(frame.x - 30, 2), 3, gray)]
    }
  }
}
