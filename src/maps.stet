// Small pictures of how the pages of each divided piece go together.
import ./drawing { Label, Shape, gray, note }
import ./geometry { V2, v2 }
import ./pattern { piece_name }
import ./tiling { Tiling }

const columns = 2
const rows = 3
pub const maps_per_page = columns * rows

const padding = 4.0
const legend_height = 8.0

// `slot` counts row by row from the frame's top left. `first_page` is the piece's first.
pub fn draw_map(tiles: Tiling, first_page: Int, slot: Int) -> List<Shape> {
  claim not result.any(shape => shape.is_to_cut())

  grid = tiles.grid
  room = grid.frame.over(v2(F64(columns), F64(rows)))
  top_left = room.times(v2(F64(slot % columns), F64(rows - slot / columns))) + v2(padding, -padding)
  most = (room - v2(2 * padding, 2 * padding + legend_height)).over(grid.span())
  scale = min(most.x, most.y)
  origin = top_left - v2(0, legend_height) - grid.corner * scale

  var shapes = tiles.shown.shapes.filter_map(shape => {
    :ring(_, outline) = shape else return none
    Shape.ring(:map, shrunk(outline, scale, origin))
  })

  height = min(4, 0.45 * scale * grid.stride().x)
  for i, cell in tiles.cells {
    (box, text) = (grid.box(cell), "{first_page + i}")
    shapes.push(:ring(:guide, shrunk(box.corners(), scale, origin)))
    shapes.push(:label(Label { text, at: origin + box.center() * scale, height, color: gray }))
  }

  shapes.push(note(piece_name(tiles.piece), top_left - v2(0, 3), 6, gray))
  shapes.push(note("Not to scale", top_left + v2(20, -4), 3, gray))
  shapes
}

fn shrunk(points: [V2], scale: F64, origin: V2) -> List<V2> {
  points.map(point => origin + point * scale)
}
