// Adds the slits that it takes to open every seam of a piece, after the lines that follow its
// allowance, its rim and the middle of its darts. What those leave shut is a narrow hole or slot.
import ./allowance { Corner, outward }
import ./geometry { V2 }
import ./polygon { after, depth, nearest_on_segment }
import ./slits { hair, shortest_slit, split_by }

// A straight part of a line that's cut.
data Stroke { from: V2, to: V2 }

// A straight part of an outline, and the stroke that it faces, if one is within reach.
data Stretch { from: V2, to: V2, stroke: Int? }

type Opening {
  piece: [List<V2>],
  reach: F64,
  strokes: List<Stroke> = [],
  slits: List<List<V2>> = [],
}

// Returns `slits` and the others that are needed.
pub fn open_seams(
  outlines: [List<Corner>],
  cut_lines: [List<V2>],
  slits: [List<V2>],
  allowance: F64,
) -> List<List<V2>> {
  piece = outlines.map(outline => outline.map(corner => corner.at))

  // It's a little under twice the allowance, so that it's no more than that once it's printed.
  var opening = Opening { piece, reach: max(1.95 * allowance, 2 * shortest_slit) }
  for ring in cut_lines { opening.note(ring + [ring[0]]) }
  for slit in slits { opening.cut(slit) }
  for i, outline in outlines {
    if outline.any(corner => corner.is_seam) { opening.follow(piece[i]) }
  }

  opening.slits
}

fn Opening.note(edit self, line: [V2]) {
  for i in 1..line.size { @strokes.push(Stroke { from: line[i - 1], to: line[i] }) }
}

fn Opening.cut(edit self, line: [V2]) {
  @note(line)
  @slits.push(copy line)
}

// Goes round an outline, and cuts along it wherever it faces no stroke. Each such slit runs on at
// both ends to the strokes there, so that what filled the gap falls out.
fn Opening.follow(edit self, outline: [V2]) {
  var stretches = List<Stretch>()
  for i, from in outline { stretches += @stretches(from, after(outline, i)) }
  first = stretches.find_where(stretch => stretch.stroke is not none)
    else return @cut(outline + [outline[0]])

  var path = List<V2>(), behind = 0
  for i in first..=first + stretches.size {
    stretch = stretches[i % stretches.size]
    ahead = stretch.stroke else {
      path.push(stretch.to)
      continue
    }

    if path.size > 1 {
      @cut([@strokes[behind].nearest(path[0])] + path + [@strokes[ahead].nearest(stretch.from)])
    }

    path = [stretch.to]
    behind = ahead
  }
}

// Halves a side until each part faces one stroke, or is too short for that to matter.
fn Opening.stretches(self, from: V2, to: V2) -> List<Stretch> {
  stroke = @stroke_facing(from, to)
  if stroke is not none or (to - from).length() < @reach / 20 {
    return [Stretch { from, to, stroke }]
  }

  middle = from.mix(to, 0.5)
  var parts = @stretches(from, middle)
  for part in @stretches(middle, to) {
    edit last = parts[parts.size - 1]
    if part.stroke == last.stroke { last.to = part.to } else { parts.push(part) }
  }

  parts
}

// The nearest stroke that's in front of both ends of a stretch, within reach and in plain sight.
// All that's between the ends faces it too, since both are straight.
fn Opening.stroke_facing(self, from: V2, to: V2) -> Int? {
  front = outward(to - from)
  var near = List<(F64, Int)>()
  for index, stroke in @strokes {
    (a, b) = (stroke.nearest(from) - from, stroke.nearest(to) - to)
    farther = max(a.length(), b.length())
    if farther <= @reach and min(a.dot(front), b.dot(front)) >= -hair {
      near.push((farther, index))
    }
  }

  near.sorted_by(pair => pair).map(pair => pair.1).first_where(index => {
    [from, to].all(end => @is_clear(end, @strokes[index].nearest(end)))
  })
}

// Whether a straight cut stays out of the piece. It may run along an outline.
fn Opening.is_clear(self, from: V2, to: V2) -> Bool {
  // One point of a part could happen to be beside the tip of a slit.
  split_by(@piece, from, to).all(((a, b)) => {
    [0.3, 0.6].all(share => depth(@piece, a.mix(b, share)) < hair / 10)
  })
}

fn Stroke.nearest(self, point: V2) -> V2 { nearest_on_segment(point, @from, @to) }
