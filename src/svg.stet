// Writes a drawing as an SVG file, at full size.
import markup
import ./drawing { Color, Drawing, Pen, Shape }
import ./geometry { V2 }

pub fn render(picture: Drawing) -> Text {
  (width, height) = (mm(picture.span.x), mm(picture.span.y))
  elements = picture.shapes.map(shape => element(shape, picture.span.y))
  file: Html = """
    <svg xmlns="http://www.w3.org/2000/svg" width="{width}mm" height="{height}mm"
      viewBox="0 0 {width} {height}" font-family="Helvetica, Arial, sans-serif"
      fill="none" stroke-linejoin="round">
    {elements}</svg>

    """
  file.text()
}

// SVG's y points down from `top`.
fn element(shape: Shape, top: F64) -> Html {
  match shape {
    :line(pen, points) => stroke(pen, path(points, top))
    :ring(pen, points) => stroke(pen, "{path(points, top)}Z")
    :fill(color, points) => "<path fill='{hex(color)}' d='{path(points, top)}Z'/>\n"
    :label(label) => {
      (x, y) = (mm(label.at.x), mm(top - label.baseline()))
      (size, color) = (mm(label.height), hex(label.color))
      anchor = if label.is_centered { "middle" } else { "start" }
      """
        <text x='{x}' y='{y}' font-size='{size}' fill='{color}'
          text-anchor='{anchor}'>{label.text}</text>

        """
    }
  }
}

fn stroke(pen: Pen, steps: Str) -> Html {
  """
    <path class='{pen.name}' stroke='{hex(pen.color)}' stroke-width='{pen.width}'
      stroke-dasharray='{pen.dash}' d='{steps}'/>

    """
}

fn path(points: [V2], top: F64) -> Text {
  "M" + points.map(point => "{mm(point.x)} {mm(top - point.y)}").join("L")
}

fn mm(length: F64) -> Text { length.to_fixed(3) }

fn hex(color: Color) -> Text { "#{color.hex(6)}" }
