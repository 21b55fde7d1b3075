// Describes a pattern in words.
import ./booklet { Booklet }
import ./mesh { Mesh }
import ./pattern { Pattern, piece_name }
import ./piece { Piece, is_sound }

// `printing` is any lines that say what's on which page.
pub fn report(surface: Mesh, whole: Pattern, printing: Str = "") -> Text {
  var text = "Model: {describe_model(surface)}\n"
  if surface.collapsed_faces > 0 {
    text.add(
      "Left out: {surface.collapsed_faces.with_noun("face", "faces")} with under three distinct corners\n"
    )
  }

  for piece, made in whole.pieces {
    text.add("Piece {piece_name(piece)}: {count_triangles(made.flat.size)}, {status(made)}\n")
  }

  for pair in whole.edges.chunks(2) {
    (first, second) = (pair[0].bank, pair[1].bank)
    length = whole.pieces[first.piece].part.total_length(first.sides).round_to(1)
    mate = if first.piece == second.piece { "itself" } else { piece_name(second.piece) }
    text.add("Seam {pair[0].number}: joins {piece_name(first.piece)} to {mate}, {length} mm\n")
  }

  text + printing + conclusion(whole) + "\n"
}

pub fn describe_pages(book: Booklet) -> Text {
  var text = "", last = 0
  for section in book.sections {
    first = last + 1
    last += section.pages.size
    pages = if first == last { "Page {first}" } else { "Pages {first} to {last}" }
    letters = section.pieces.map(piece => piece_name(piece)).join(", ")
    text.add("{pages}: {if section.pieces.is_empty() { "maps" } else { letters }}\n")
  }

  text + "Print {last.with_noun("page", "pages")} of {book.size.title} at 100%.\n"
}

pub fn describe_model(surface: Mesh) -> Text {
  var low = surface.vertices[surface.starts[0]], high = low
  for vertex in surface.starts {
    low = low.min(surface.vertices[vertex])
    high = high.max(surface.vertices[vertex])
  }

  span = (high - low).map(length => length.round_to(1))
  "{count_triangles(surface.triangle_count())}, {span.x} x {span.y} x {span.z} mm"
}

pub fn conclusion(whole: Pattern) -> Str {
  claim result.starts_with("Every piece is ready") == whole.pieces.all(made => made.is_ready())

  // It never blames a protected area unless a piece that isn't ready has some of one.
  claim if result.starts_with("NOT READY: a protected") {
    any made in whole.pieces {
      not made.is_ready()
        and any triangle in made.part.triangles { whole.is_protected.get(triangle) == true }
    }
  }

  if whole.is_ready() { return "Every piece is ready to cut." }
  for made in whole.pieces {
    if not made.is_ready() and made.part.triangles.any(triangle => whole.is_protected[triangle]) {
      return "NOT READY: a protected area won't lie flat. Protect less of it, or use a stretchier material."
    }
  }

  "NOT READY: a triangle is too thin to lay flat. Use a larger --stretch."
}

fn count_triangles(count: Int) -> Text { count.with_noun("triangle", "triangles") }

pub fn status(made: Piece) -> Text {
  claim result.starts_with("ready to cut") == is_sound(made.part, made.flat, made.limit)

  match made.verdict {
    :ready => "ready to cut, {percent(made.worst_strain())} strain"
    :flips => "NOT READY, it folds over when flat"
    :overlaps(_, _) => "NOT READY, it overlaps itself when flat"
    :stretches => "NOT READY, {percent(made.worst_strain())} strain is over the limit"
  }
}

pub fn percent(share: F64) -> Text { "{(100 * share).round_to(2)}%" }
