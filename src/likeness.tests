// Compares a printout with the pattern that it should show. pattern.tests compares a pattern with
// its model, so together they carry the rules from the model to the paper.
import graph { UnionFind }
import ./geometry { V2, V3, v2 }
import ./mesh { next_side }
import ./pattern { Pattern, piece_name }
import ./piece { Piece }
import ./printout { PrintedPiece, Printout, distance, is_inside, length, nearest }
import ./seams { NumberedEdge }

const tolerance = 0.02  // In millimeters.

pub fn expect_alike(sheet: Printout, whole: Pattern, allowance: F64) {
  expect sheet.pieces.size == whole.pieces.size
  var notches = List<V3>(), is_all_traced = true
  for index, printed in sheet.pieces {
    made = whole.pieces[index]
    verdict = if made.is_ready() { "ready to cut" } else { "NOT READY" }
    expect printed.caption.starts_with("{piece_name(index)}: {verdict}")
    title = if made.is_ready() { piece_name(index) } else { "{piece_name(index)}: DO NOT CUT" }
    expect printed.title is none or printed.title == title
    expect (if made.is_ready() { printed.warnings } else { printed.black_lines() }).is_empty()

    edges = whole.edges.filter(edge => edge.bank.piece == index)
    numbers = printed.numbers.map(number => number.text)
    expect numbers.sorted() == edges.map(edge => "{edge.number}").sorted()

    // A piece that flips or overlaps has no inside to measure from.
    if made.verdict is :flips | :overlaps(_, _) {
      is_all_traced = false
      continue
    }

    // A symmetric piece can be traced in several ways, and one of them has to be right.
    ways = tracings(made, edges, printed, allowance)
    faults = ways.map(way => way.fault(printed, allowance))
    right = faults.find(none) else fail Unlike { piece: index, faults }
    notches += printed.notches.map(notch => ways[right].on_model(notch[0]))
    for other in sheet.pieces[..index] { expect are_clear(printed, other) }
  }

  // Once the seams are joined, each notch meets another.
  expect not is_all_traced or notches.all(notch => {
    notches.count(other => (other - notch).length() <= tolerance) == 2
  })
}

pub data Unlike { piece: Int, faults: List<Text?> }

// A piece that's been laid over its picture by turning and sliding, so at full size and unmirrored.
type Tracing { made: read Piece, edges: [NumberedEdge], turn: V2, shift: V2 }

// The ways to lay two far corners of the piece on corners of its picture, closest fit first.
fn tracings(
  made: Piece,
  edges: [NumberedEdge],
  printed: PrintedPiece,
  allowance: F64,
) -> List<Tracing> {
  // An allowance may cover a corner of the rim, which is then on no ring.
  in_place = Tracing { made, edges, turn: v2(1, 0), shift: V2.zero() }
  seams = edges.map(edge => in_place.line(edge))
  corners = seams.flat_map(line => copy line) + outline(made)
    .map(side => made.start(side))
    .filter(at => distance(at, seams) > 1.01 * allowance)
  a = farthest(corners, corners[0])
  b = farthest(corners, a)
  lines = printed.seams + printed.rings()
  spots = lines.flat_map(line => copy line)
  var found = List<Tracing>()
  for p in spots {
    for q in spots {
      if ((q - p).length() - (b - a).length()).abs() > tolerance / 4 { continue }
      turn = v2((b - a).dot(q - p), (b - a).cross(q - p)).normalize_or_zero()
      found.push(Tracing { made, edges, turn, shift: p - a.rotate(turn) })
    }
  }

  found.sorted_by(way => corners.sum(at => distance(at.rotate(way.turn) + way.shift, lines)))
}

fn farthest(points: [V2], from: V2) -> V2 {
  points.max_by(point => (point - from).length()) else panic("there is a point")
}

fn outline(made: Piece) -> List<Int> {
  List.filled_by(made.part.across.size, side => side).filter(side => made.part.across[side] is none)
}

fn Tracing.start(self, side: Int) -> V2 { @made.start(side).rotate(@turn) + @shift }

fn Tracing.segment(self, side: Int) -> List<V2> { [@start(side), @start(next_side(side))] }

fn Tracing.line(self, edge: NumberedEdge) -> List<V2> {
  [@start(edge.bank.sides[0])] + edge.bank.sides.map(side => @start(next_side(side)))
}

// The place on the model of a point on a seam.
fn Tracing.on_model(self, point: V2) -> V3 {
  side = @edges.flat_map(edge => edge.bank.sides).min_by(side => distance(point, [@segment(side)]))
    else panic("a notch is on a seam")
  (part, ends) = (@made.part, @segment(side))
  along = (point - ends[0]).length() / (ends[1] - ends[0]).length()
  part.points[part.starts[side]].mix(part.points[part.end(side)], along)
}

fn Tracing.fault(self, printed: PrintedPiece, allowance: F64) -> Text? {
  if printed.seams.size != if allowance > 0 { @edges.size } else { 0 } {
    return "it has the wrong number of seam lines"
  }

  lines = @edges.map(edge => @line(edge))
  if printed.notches.any(notch => distance(notch[0], lines) > tolerance) {
    return "a notch is off its seams"
  }

  @cut_fault(printed.rings(), allowance)
    else @opening_fault(printed, allowance)
    else @edges.filter_map(edge => @edge_fault(edge, printed, allowance)).first()
}

// The line to cut along runs on the rim and an allowance outside the seams, and never in the piece.
fn Tracing.cut_fault(self, rings: [List<V2>], allowance: F64) -> Text? {
  seam_sides = @edges.flat_map(edge => edge.bank.sides)
  seams = seam_sides.map(side => @segment(side))
  rim = outline(@made).filter(side => not seam_sides.has(side)).map(side => @segment(side))
  whole_outline = seams + rim
  for ring in rings {
    for i in 1..ring.size {
      for at in [ring[i], ring[i].mix(ring[i - 1], 0.5)] {
        if distance(at, rim) > tolerance and distance(at, seams) > 1.003 * allowance + tolerance {
          return "the cut strays from it at {at}"
        }

        if is_well_inside(at, whole_outline) { return "the cut enters it at {at}" }
      }
    }
  }

  var kept = List.filled_by(@made.flat.size, triangle => {
    (@start(3 * triangle) + @start(3 * triangle + 1) + @start(3 * triangle + 2)) / 3
  })

  for ends in seams {
    outward = (ends[0] - ends[1]).perpendicular().normalize_or_zero()
    kept += [0.5, 0.99].map(share => ends[0].mix(ends[1], 0.5) + outward * (share * allowance))
  }

  lost = try kept.first_where(at => not is_inside(at, rings) and distance(at, rings) > tolerance)
  "the material at {lost} is cut off"
}

// All of a ready piece's rim and seams are cut, whatever allowance is near them. No slit enters the
// piece, or takes any of an allowance that has room.
fn Tracing.opening_fault(self, printed: PrintedPiece, allowance: F64) -> Text? {
  if not @made.is_ready() { return none }

  seam_sides = @edges.flat_map(edge => edge.bank.sides)
  rim = outline(@made).filter(side => not seam_sides.has(side)).map(side => @segment(side))
  black = printed.black_lines()
  if spots_along(rim).first_where(at => distance(at, black) > tolerance) is some(uncut) {
    return "the rim isn't cut at {uncut}"
  }

  // Where two spots that are joined face each other across spare paper, a cut runs between them.
  whole_outline = outline(@made).map(side => @segment(side))
  for i, edge in @edges {
    mate = @edges[..i].first_where(other => other.number == edge.number) else continue
    for k, side in edge.bank.sides.reversed() {
      other = mate.bank.sides[k]
      (near, far) = (spots_along([@segment(side)]), spots_along([@segment(other).reversed()]))
      between = spots_along(List.filled_by(near.size, j => [near[j], far[j]]))
      if between.any(at => is_well_inside(at, whole_outline)) { continue }
      for j, at in near {
        middle = at.mix(far[j], 0.5)
        half = (at - middle).length()
        if half > allowance or (half > tolerance and is_inside(middle, whole_outline)) { continue }
        if distance(middle, black) > tolerance and is_inside(middle, printed.cuts) {
          return "seam {edge.number} isn't cut at {middle}"
        }
      }
    }
  }

  // These are the places where a disc that's a little wider than two allowances can't touch the
  // outline.
  tight = whole_outline.flat_map(ends => spots_along([ends]).filter(at => {
    center = at + (ends[0] - ends[1]).perpendicular().normalize_or_zero() * (1.1 * allowance)
    distance(center, whole_outline) < 1.09 * allowance
  }))

  for ends in seam_sides.map(side => @segment(side)) {
    outward = (ends[0] - ends[1]).perpendicular().normalize_or_zero()
    for at in spots_along([ends]) {
      if not faces_a_cut(at, outward, 2 * allowance, black, whole_outline) {
        return "a seam isn't cut near {at}"
      }
    }

    for at in [0.1, 0.5, 0.9].map(share => ends[0].mix(ends[1], share)) {
      way = way_across(at, outward, 1.9 * allowance, whole_outline) else continue
      is_cut =
        black.any(line => any i in 1..line.size { meeting(way, line[i - 1..=i]) is not none })
      if not is_cut and way.all(end => distance(end, black) > tolerance) {
        return "the gap at {at} is filled"
      }
    }

    // A slit that opens a tight place may run on across the allowance beside it.
    middle = ends[0].mix(ends[1], 0.5)
    has_room = length(ends) > allowance and tight.all(at => distance(at, [ends]) > 3 * allowance)
    if has_room and distance(middle + outward * (allowance / 2), printed.slits) < allowance / 4 {
      return "the allowance at {middle} is slit"
    }
  }

  // The piece keeps apart what's outside it and what's in each hole. If anything else keeps two
  // black lines apart, it's paper that still joins one edge to another.
  if count_networks(black) > @made.part.outlines().size { return "a gap is still bridged" }

  stray = try spots_along(printed.slits).first_where(at => {
    is_well_inside(at, whole_outline) or distance(at, whole_outline) > 3 * allowance
  })

  "a slit strays at {stray}"
}

// The way straight out from a seam to an edge that's within `reach` and 60 degrees of facing it.
fn way_across(at: V2, outward: V2, reach: F64, sides: [List<V2>]) -> List<V2>? {
  ahead = sides.filter_map(side => {
    facing = (side[1] - side[0]).perpendicular().normalize_or_zero().dot(outward)
    if facing <= 0 { return none }
    (try meeting([at, at + outward * reach], side), facing)
  })

  (spot, facing) = try ahead.min_by(hit => (hit.0 - at).length())
  if facing > 0.5 { [at, spot] } else { none }
}

// Where two segments cross.
fn meeting(first: [V2], second: [V2]) -> V2? {
  (step, other, between) = (first[1] - first[0], second[1] - second[0], second[0] - first[0])
  shares = [between.cross(other) / step.cross(other), between.cross(step) / step.cross(other)]
  if shares.all(share => 0 <= share <= 1) { first[0] + step * shares[0] } else { none }
}

// How many sets the lines fall into, if those that touch are in one.
fn count_networks(lines: [List<V2>]) -> Int {
  var networks = UnionFind(), count = lines.size
  for i, line in lines {
    for j, other in lines {
      if networks.find(i) == networks.find(j) { continue }
      if line.any(at => distance(at, [other]) <= tolerance) {
        _ = networks.union(i, j)
        count -= 1
      }
    }
  }

  count
}

// Whether there's a black line within `reach` of a point, on its outer side and not beyond the
// piece.
fn faces_a_cut(at: V2, outward: V2, reach: F64, black: [List<V2>], piece: [List<V2>]) -> Bool {
  black.any(line => any i in 1..line.size {
    spot = nearest(at, line[i - 1], line[i])
    (spot - at).length() <= reach + tolerance
      and (spot - at).dot(outward) >= -tolerance
      and not spots_along([[at, spot]]).any(between => is_well_inside(between, piece))
  })
}

fn is_well_inside(point: V2, lines: [List<V2>]) -> Bool {
  is_inside(point, lines) and distance(point, lines) > tolerance
}

fn spots_along(lines: [List<V2>]) -> List<V2> {
  var spots = List<V2>()
  for line in lines {
    for i in 1..line.size {
      spots += [0.0, 0.1, 0.5, 0.9, 1.0].map(share => line[i - 1].mix(line[i], share))
    }
  }

  spots
}

fn Tracing.edge_fault(self, edge: NumberedEdge, printed: PrintedPiece, allowance: F64) -> Text? {
  line = @line(edge)
  if allowance > 0 and not printed.seams.any(seam => is_same_line(seam, line)) {
    return "edge {edge.number} has no seam line"
  }

  if not [line[0], line[line.size - 1]].all(end => printed.dots.any(dot => is_at(dot, end))) {
    return "edge {edge.number} lacks a dot"
  }

  others = @edges.filter(other => other.number != edge.number).map(other => @line(other))
  is_numbered = printed.numbers.any(number => {
    gap = distance(number.at, [line])
    number.text == "{edge.number}" and gap < 8 and gap <= distance(number.at, others) + tolerance
  })

  if is_numbered { none } else { "edge {edge.number} isn't the nearest to its number" }
}

fn is_at(a: V2, b: V2) -> Bool { (a - b).length() <= tolerance }

fn is_same_line(a: [V2], b: [V2]) -> Bool {
  a.size == b.size and every i in 0..a.size { is_at(a[i], b[i]) }
}

// Whether each can be cut out without harming the other.
fn are_clear(a: PrintedPiece, b: PrintedPiece) -> Bool {
  [(a.rings(), b.rings()), (b.rings(), a.rings())].all(((rings, others)) => {
    rings.all(ring => ring.all(at => not is_inside(at, others)))
  })
}
