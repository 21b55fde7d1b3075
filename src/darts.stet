// Proposes darts: cuts that run in from a piece's outline, and open into a wedge when it lies flat.
// A cut is a list of the patch's sides, none of them protected.
import ./energy { Membrane }
import ./geometry { V2, V3 }
import ./patch { Patch }
import ./piece { Piece }
import ./routes { Arrival, Link, Routes }

const straight_enough = 0.9  // The cosine of a turn of about 25 degrees.

// A new dart keeps this share of its length away from the others, so as not to leave a thin finger.
const elbow_room = 0.15

// Darts with this share of the best one's promise are deepened together, by this share of the
// piece's width at most.
const worth_deepening = 0.01
const deepen_by = 0.1

const bend_cost = 20.0  // A dart with a right angle in it promises about this many times less.
const nearby = 0.1      // A share of the piece's width.

// Where a dart starts: on the plain outline, at another dart's tip, or on another dart's bank.
// `fuss` is the trouble that one of any length makes, in widths of the piece. It's what keeps darts
// few and straight, where energy alone would give a tree of cracks.
pub table Root | fuss: F64 | darts_to_try: Int {
  outline      | 0.4       | 3
  tip          | 0.6       | 1
  bank         | 8         | 1
}

// The forces in a flattened patch, and the edges that a cut could follow.
pub type Survey {
  part: read Patch,
  flat: [V2],
  width: F64,
  worst: V3,  // Where the strain is greatest.
  membrane: Membrane,
  border: Set<Int>,  // The points of the outline.
  banks: Set<Int>,   // Those of them that are on a dart.
  room: List<F64>,   // How far each point is from the nearest of those.
  inward: Routes,    // These never come back to the outline.
  anywhere: Routes,
}

// What one bank of a route exerts on the other. The moment is about the origin.
// `room` is how near the route comes to another dart.
data Tension {
  origin: Int,
  length: F64 = 0,
  heading: V3,
  bend: F64 = 0,  // A right angle adds 1.
  force: V2 = V2.zero(),
  moment: F64 = 0,
  room: F64 = F64.infinity(),
}

// Where a dart could end. `arrival` is a position in the list of arrivals.
data Tip { arrival: Int, origin: Int, point: Int, length: F64, promise: F64, opens: Bool }

pub fn Survey.new(made: Piece, flat: [V2], is_protected: [Bool]) -> Survey {
  part = made.part
  border = Set.of(part.outlines().flat_map(sides => sides.map(side => part.starts[side])))
  banks = Set.of(part.lips.flat_map(side => [part.starts[side], part.end(side)]))
  bank_places = banks.map(point => part.points[point])
  var links = List<Link>()
  for side, across in part.across {
    if across is none or part.is_within(side, is_protected) { continue }
    links.push(Link { from: part.starts[side], to: part.end(side), side })
  }

  Survey {
    part,
    flat,
    worst: made.worst_place(),
    width: part.total_area().sqrt(),
    membrane: Membrane(part, made.limit),
    room: part.points.map(point => distance_to_nearest(point, bank_places)),
    banks,
    inward: Routes(part.points, links.filter(link => not border.has(link.to))),
    anywhere: Routes(part.points, links),
    border,
  }
}

fn distance_to_nearest(point: V3, others: [V3]) -> F64 {
  var least = F64.infinity()
  for other in others {
    squared = (other - point).length_squared()
    if squared < least { least = squared }
  }

  least.sqrt()
}

// On a saddle, a dart's banks would overlap instead of opening, so there the cut goes right across.
pub fn Survey.darts(self, root: Root) -> List<List<Int>> {
  arrivals = @explore(root)
  tips = @rate_tips(arrivals, root).sorted_by(tip => -tip.promise)
  singles = @most_promising(tips, root).filter_map(tip => {
    dart = @inward.retrace(arrivals[..=tip.arrival])
    if tip.opens { dart } else { dart + try @way_out(dart[0]) }
  })

  if root is :tip { singles + [@deepen_together(tips, arrivals)] } else { singles }
}

// Deepening one dart puts more load on it, so it would run on alone while the rest stayed shallow.
fn Survey.deepen_together(self, tips: [Tip], arrivals: [Arrival]) -> List<Int> {
  var deepened = Set<Int>(), sides = List<Int>()
  for tip in tips {
    if tip.promise < worth_deepening * tips[0].promise { break }
    if not tip.opens or tip.length > @width * deepen_by or deepened.has(tip.origin) { continue }
    deepened.add(tip.origin)
    sides += @inward.retrace(arrivals[..=tip.arrival])
  }

  if deepened.size > 1 { sides } else { [] }
}

fn Survey.explore(self, root: Root) -> List<Arrival> {
  headings = @tip_headings()
  @inward.explore(
    link => match root {
      :outline => @border.has(link.from) and not @banks.has(link.from)
      :tip => headings.get(link.from) is some(heading) and @goes_straight(heading, link)
      :bank => @banks.has(link.from)
    },
    _ => false,
  )
}

fn Survey.goes_straight(self, heading: V3, link: Link) -> Bool {
  heading.dot(@part.heading(link.side)) > straight_enough
}

// The way that each dart points, by the point at its tip.
fn Survey.tip_headings(self) -> Map<Int, V3> {
  onward = Map.of(@part.lips, side => (@part.starts[side], @part.points[@part.end(side)]))
  arriving =
    @part.lips.filter(side => onward.get(@part.end(side)) == @part.points[@part.starts[side]])
  Map.of(arriving, side => (@part.end(side), @part.heading(side)))
}

// Carries a cut on from its last side to the outline.
fn Survey.way_out(self, last: Int) -> List<Int>? {
  @anywhere.find(
    link => link.from == @part.end(last) and @goes_straight(@part.heading(last), link),
    point => @border.has(point),
  )
}

// A dart frees energy by letting its banks swing about its tip. That's roughly the square of the
// moment that held them together, over the square of its length.
fn Survey.rate_tips(self, arrivals: [Arrival], root: Root) -> List<Tip> {
  headings = @tip_headings()
  overhead = Root.outline.fuss * @width
  var tensions = List.filled(@inward.links.size, Tension { origin: 0, heading: V3.zero() })
  var tips = List<Tip>()
  var is_reached = List.filled(@flat.size, false)
  for index, arrival in arrivals {
    link = @inward.links[arrival.link]
    other = @part.across[link.side] else panic("a route follows uncut edges")
    pull = (@membrane.pull_on(link.side, @flat) - @membrane.pull_on(other, @flat)) / 2
    heading = @part.heading(link.side)
    before = arrival.previous.map(previous => tensions[previous])
      else Tension { origin: link.from, heading: headings.get(link.from) else heading }
    (length, force) = (before.length + @part.length(link.side), before.force + pull)
    moment = before.moment + @flat[link.from].mix(@flat[link.to], 0.5).cross(pull)
    (origin, bend) = (before.origin, before.bend + 1 - heading.dot(before.heading))
    room = min(before.room, @room[link.to])
    tensions[arrival.link] = Tension { origin, heading, bend, length, force, moment, room }
    if replace(edit is_reached[link.to], true) { continue }
    if (if root is :outline { room } else { @room[link.to] }) < elbow_room * length { continue }

    about_tip = moment - @flat[link.to].cross(force)
    promise = (about_tip / length).powi(2) / (length + overhead) / (1 + bend_cost * bend)
    tips.push(Tip { arrival: index, origin, point: link.to, length, promise, opens: about_tip > 0 })
  }

  tips
}

// The best tips that aren't just small variations on one another, and the best one that's near
// the worst strain.
fn Survey.most_promising(self, tips: [Tip], root: Root) -> List<Tip> {
  var chosen = List<Tip>()
  for tip in tips {
    if chosen.size == root.darts_to_try { break }
    if chosen.all(other => @gap(other.point, tip.point) > other.length / 3) { chosen.push(tip) }
  }

  is_near = Set.of(tips.map(tip => tip.point).filter(point => @from_worst(point) < nearby * @width))
  if not chosen.any(tip => is_near.has(tip.point))
      and tips.first_where(tip => is_near.has(tip.point)) is some(local) {
    chosen.push(local)
  }

  chosen
}

fn Survey.from_worst(self, point: Int) -> F64 { (@part.points[point] - @worst).length() }

fn Survey.gap(self, a: Int, b: Int) -> F64 { (@part.points[a] - @part.points[b]).length() }

// A tube can't lie flat until it's slit from end to end. This is the shortest cut from the outline
// that's nearest the worst strain to another outline.
pub fn Survey.slit(self) -> List<Int>? {
  outlines = @part.outlines().map(sides => sides.map(side => @part.starts[side]))
  if outlines.size < 2 { return none }

  nearest = try @border.keys().min_by(point => @from_worst(point))
  own = Set.of(try outlines.first_where(points => points.has(nearest)))
  @anywhere.find(link => own.has(link.from), point => @border.has(point) and not own.has(point))
}
