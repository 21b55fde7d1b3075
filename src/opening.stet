// Adds the slits that it takes to open every seam of a piece, to the lines that follow its
// allowance, its rim and the middle of its darts.
//
// A seam is open once each part of it faces a cut nearby, and all the cuts on that side of its
// outline are joined up. Paper that bridged a gap would keep two of them apart.
import ./allowance { outward }
import ./geometry { V2 }
import ./outlines { Outlines }
import ./polygon { after, depth, nearest_on_segment }
import ./slits { crossing, hair, shortest_slit, stays_out }

// Two sides have a gap between them, and not just a corner, if they're within about 60 degrees of
// facing each other. This is that angle's cosine.
const least_facing = 0.45

// If this many of the nearest strokes are all behind the piece, a side is taken to be in a gap, and
// is cut along. With a wide allowance, it would be slow to try the rest.
const most_tries = 8

// A straight part of a line that's cut. Those that are joined up are in the same network.
data Stroke { from: V2, to: V2, network: Int }

// A straight part of an outline, and the stroke that it faces, if one is within reach.
data Frontage { from: V2, to: V2, stroke: Int? }

// A straight way from one line to a stroke of another. Both are known by a stroke.
data Link { from: V2, to: V2, start: Int, end: Int }

// The cuts on the outer side of one of the piece's outlines.
type Opening { piece: [List<V2>], reach: F64, strokes: List<Stroke> = [], slits: List<List<V2>> }

// Returns `slits` and the others that are needed.
pub fn open_seams(
  outlines: Outlines,
  cut_lines: [List<V2>],
  slits: [List<V2>],
  allowance: F64,
) -> List<List<V2>> {
  // It's a little under twice the allowance, so that it's no more than that once it's printed.
  reach = max(1.95 * allowance, 2 * shortest_slit)
  piece = outlines.rings
  (rings_by, slits_by) = (by_outline(piece, cut_lines), by_outline(piece, slits))
  var all = List<List<V2>>()
  for i, ring in piece {
    var opening = Opening { piece, reach, slits: slits_by[i] }
    opening.join(rings_by[i])
    if outlines.is_seam[i].has(true) {
      sides = List.filled_by(ring.size, j => opening.frontages(ring[j], after(ring, j)))
      opening.follow(ring, sides.flat_map(side => copy side))
      opening.join_strays()
      opening.snip_notches(ring, sides)
    }

    all += opening.slits
  }

  all
}

// The lines that are beside each outline.
fn by_outline(piece: [List<V2>], lines: [List<V2>]) -> List<List<List<V2>>> {
  var beside = List.filled(piece.size, List<List<V2>>())
  for line in lines {
    nearest = piece.find_min_by(outline => depth([copy outline], line[0].mix(line[1], 0.5)).abs())
      else panic("a piece with a cutting line has an outline")
    beside[nearest].push(line)
  }

  beside
}

// Takes in the lines that are cut already, and joins them up by the shortest straight ways. A slit
// is carried on from one of its ends, and a ring is joined to another from any of its corners.
fn Opening.join(edit self, rings: [List<V2>]) {
  lines = rings.map(ring => ring + [ring[0]]) + @slits
  firsts = lines.map(line => @note(line))
  var links = List<Link>()
  for i, line in lines {
    is_ring = i < rings.size
    sources: List<List<V2>> = if is_ring { [line] } else { [[line[0]], [line[line.size - 1]]] }
    for j, other in if is_ring { lines[..rings.size] } else { lines[..] } {
      if i == j { continue }
      links += sources.map(points => @shortest_link(points, firsts[i], firsts[j], other.size - 1))
    }
  }

  @cut_links(links)
}

// A slit is still alone if the nearest part of every other line is hidden behind the piece, and no
// side needed it. It's joined to whatever is in sight.
fn Opening.join_strays(edit self) {
  for start in 0..@strokes.size {
    if @are_joined(start, 0) { continue }
    @cut_links([@strokes[start].from, @strokes[start].to].flat_map(from => {
      List.filled_by(@strokes.size, end => @link(from, start, end))
    }))
  }
}

fn Opening.cut_links(edit self, links: [Link]) {
  for link in links.sorted_by(link => link.length()) {
    if @are_joined(link.start, link.end) or not stays_out(@piece, link.from, link.to) { continue }
    @cut([link.from, link.to], [link.start, link.end])
  }
}

fn Opening.link(self, from: V2, start: Int, end: Int) -> Link {
  Link { from, to: @strokes[end].nearest(from), start, end }
}

fn Opening.shortest_link(self, points: [V2], start: Int, first: Int, count: Int) -> Link {
  var best = @link(points[0], start, first)
  for from in points {
    for end in first..first + count {
      link = @link(from, start, end)
      if link.length() < best.length() { best = link }
    }
  }

  best
}

// Goes round an outline, and cuts along it wherever it faces no stroke. Each such slit runs on at
// both ends to the strokes there, so that what filled the gap falls out. A wedge needs just a snip
// into its corner. This also joins any networks that no straight way could.
fn Opening.follow(edit self, outline: [V2], frontages: [Frontage]) {
  first = frontages.find_where(frontage => frontage.stroke is not none)
    else return @cut(outline + [outline[0]], [])

  var path = List<V2>(), behind = 0
  for i in first..=first + frontages.size {
    frontage = frontages[i % frontages.size]
    ahead = frontage.stroke else {
      path.push(frontage.to)
      continue
    }

    if i > first and (path.size > 1 or not @are_joined(behind, ahead)) {
      (way_in, way_out) =
        (@strokes[behind].nearest(path[0]), @strokes[ahead].nearest(frontage.from))
      is_wedge = path.size == 3
        and (way_out - way_in).length() < shortest_slit
        and stays_out(@piece, path[1], way_in)
      @cut(if is_wedge { [path[1], way_in] } else { [way_in] + path + [way_out] }, [behind, ahead])
    }

    path = [frontage.to]
    behind = ahead
  }
}

// A notch may be so shallow that all of it faces the line across its mouth. It's opened by a snip
// from there to the deeper end of a wall, and to its other end if that isn't enough.
fn Opening.snip_notches(edit self, outline: [V2], sides: [List<Frontage>]) {
  for side in sides {
    (first, last) = (side[0], side[side.size - 1])
    var snips = List<Link>()
    for (end, frontage) in [(first.from, first), (last.to, last)] {
      if frontage.stroke is some(stroke) { snips.push(@link(end, stroke, stroke)) }
    }

    for snip in snips.sorted_by(link => -link.length()) {
      if not @is_bridged(outline, first.from, last.to) { break }
      @cut([snip.from, snip.to], [snip.end])
    }
  }
}

// Whether uncut paper leads straight out from a side to another that faces it. It's looked for at
// the ends and the middle of the part where they face each other.
fn Opening.is_bridged(self, outline: [V2], from: V2, to: V2) -> Bool {
  front = outward(to - from)
  for i, a in outline {
    b = after(outline, i)
    if -front.dot(outward(b - a)) <= least_facing { continue }
    for share in [0.001, 0.5, 0.999] {
      near = nearest_on_segment(a, from, to).mix(nearest_on_segment(b, from, to), share)
      width = @reach * (crossing(near, near + front * @reach, a, b) else continue)
      (start, end) = (near - front * hair, near + front * (width + hair))
      is_cut = @strokes.any(stroke => crossing(start, end, stroke.from, stroke.to) is not none)
      if not is_cut and stays_out(@piece, near, near + front * width) { return true }
    }
  }

  false
}

// Halves a side until each part faces one stroke, or is too short for that to matter.
fn Opening.frontages(self, from: V2, to: V2) -> List<Frontage> {
  stroke = @stroke_facing(from, to)
  if stroke is not none or (to - from).length() < @reach / 20 {
    return [Frontage { from, to, stroke }]
  }

  middle = from.mix(to, 0.5)
  var parts = @frontages(from, middle)
  for part in @frontages(middle, to) {
    edit last = parts[parts.size - 1]
    if part.stroke == last.stroke { last.to = part.to } else { parts.push(part) }
  }

  parts
}

// The nearest stroke that's in front of both ends of a segment, within reach and in plain sight.
// All that's between the ends faces it too, since both are straight.
fn Opening.stroke_facing(self, from: V2, to: V2) -> Int? {
  front = outward(to - from)
  var near = List<(F64, Int)>()
  for index, stroke in @strokes {
    (a, b) = (stroke.nearest(from) - from, stroke.nearest(to) - to)
    farther = max(a.length(), b.length())
    if farther <= @reach and min(a.dot(front), b.dot(front)) >= -hair {
      near.push((farther, index))
    }
  }

  near.sorted_by(pair => pair).first_items(most_tries).map(pair => pair.1).first_where(index => {
    [from, to].all(end => stays_out(@piece, end, @strokes[index].nearest(end)))
  })
}

// Adds a line's strokes as a network of their own, and returns the first.
fn Opening.note(edit self, line: [V2]) -> Int {
  first = @strokes.size
  for i in 1..line.size {
    @strokes.push(Stroke { from: line[i - 1], to: line[i], network: first })
  }

  first
}

// Cuts along a line that meets these strokes.
fn Opening.cut(edit self, line: [V2], met: [Int]) {
  (network, merged) = (@note(line), met.map(stroke => @strokes[stroke].network))
  for edit stroke in @strokes {
    if merged.has(stroke.network) { stroke.network = network }
  }

  if line.all(point => (point - line[0]).length() < shortest_slit) { return }
  for edit slit in @slits {
    if slit.first() == line[0] { slit.reverse() }
    if slit.last() == line[0] { return slit.extend(line[1..]) }
  }

  @slits.push(copy line)
}

fn Opening.are_joined(self, stroke: Int, other: Int) -> Bool {
  @strokes[stroke].network == @strokes[other].network
}

fn Link.length(self) -> F64 { (@to - @from).length() }

fn Stroke.nearest(self, point: V2) -> V2 { nearest_on_segment(point, @from, @to) }
