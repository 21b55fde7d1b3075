// The part of a drawing that's in a box. Lines end at the box, since a cutting machine may not heed
// a PDF's clipping. A dot or a label that reaches into it is kept whole.
import ./drawing { Pen, Shape }
import ./geometry { V2 }
import ./polygon { Extent, after, winding }

// The result is measured from the box's bottom left corner.
pub fn crop(shapes: [Shape], box: Extent) -> List<Shape> {
  claim if result.any(shape => shape.is_to_cut()) { shapes.any(shape => shape.is_to_cut()) }

  shapes.flat_map(shape => parts_in(shape, box)).map(shape => shape.moved(-box.low))
}

fn parts_in(shape: Shape, box: Extent) -> List<Shape> {
  claim if result.any(part => part.is_to_cut()) { shape.is_to_cut() }

  match shape {
    :line(pen, points) => runs_in(pen, points, box)
    :ring(_, points) if points.all(point => box.has(point)) => [shape]
    :ring(pen, points) => runs_in(pen, points + [points[0]], box)
    :fill(_, points) => if Extent.of(points).meets(box) { [shape] } else { [] }
    :label(label) => if label.printed_box().meets(box) { [shape] } else { [] }
  }
}

fn runs_in(pen: Pen, points: [V2], box: Extent) -> List<Shape> {
  var runs = List<List<V2>>()
  for i in 1..points.size {
    (from, to) = clip(points[i - 1], points[i], box) else continue
    if runs.last()?.last() == from { runs[runs.size - 1].push(to) } else { runs.push([from, to]) }
  }

  runs.map(run => Shape.line(pen, run))
}

// Whether any of the paper that the rings go round is in the box.
pub fn reaches(rings: [List<V2>], box: Extent) -> Bool {
  rings.any(ring => any i, point in ring { clip(point, after(ring, i), box) is not none })
    or winding(rings, box.center()) != 0
}

// The part of a segment that's in the box, unless that's only a point.
fn clip(from: V2, to: V2, box: Extent) -> (V2, V2)? {
  var enters = 0.0, leaves = 1.0
  for axis in 0..2 {
    (start, step) = (from.component(axis), (to - from).component(axis))
    (low, high) = (box.low.component(axis), box.high.component(axis))
    if step == 0 {
      if not (low <= start <= high) { return none }
    } else {
      (at_low, at_high) = ((low - start) / step, (high - start) / step)
      enters = max(enters, min(at_low, at_high))
      leaves = min(leaves, max(at_low, at_high))
    }
  }

  if enters >= leaves { return none }

  // An end that's inside is kept exactly, so that the next segment carries on from it.
  (from + (to - from) * enters, if leaves == 1 { to } else { from + (to - from) * leaves })
}
