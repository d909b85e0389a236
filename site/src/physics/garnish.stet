// Garnishes bend the surface. A scallion ring is light, and broth climbs its sides. A sesame seed
// is heavy, and sits in a dent. Two that bend it the same way slide together, and two that don't
// part.
import ./body { Body }
import ./neighbors { Disc }
import ./plane { Vec, bowl_radius, distance, falloff, heading, limited, origin, tick_seconds }
import ./ring { Nearest, Node }
import ./tension { keep_within }

// `lift` is how far a piece raises the surface.
pub table Kind | radius: F64 | lift: F64 {
  scallion     | 12.0        | 1.0
  sesame       | 5.2         | -0.7
}

// How a piece is getting on toward the rim. One that's wading pushes through whatever is in its
// way. It's moored once it gets there, and wades straight back if it comes loose.
pub type Passage = adrift(ticks_stalled: Int) | wading | moored

// `angle` is the way that it points, and `age` is the ticks since it was sprinkled.
pub data Piece {
  kind: Kind,
  node: Node,
  angle: F64 = 0.0,
  age: Int = 0,
  passage: Passage = :adrift(0),
}

pub spec fn have_same_kinds(before: [Piece], after: [Piece]) -> Bool {
  after.size == before.size and every i, piece in before { after[i].kind == piece.kind }
}

const bend_reach = 70.0
const attraction = 110.0

// The surface can only get so steep, or a large raft would crush itself.
const steepest_slope = 75.0

// The surface curves sharply near the wall, and very slightly all the way across.
const wall_reach = 110.0
const wall_slope = 60.0
const bowl_slope = 3.0

// How hard a drop pushes on a piece that's wading. That's enough to steer it round, if there's
// room.
const dome_slope = 120.0

// Moves the pieces on by one tick, once the current has dragged on them.
pub fn advance(edit pieces: [Piece]) {
  claim have_same_kinds(old pieces, pieces)

  discs = pieces.map(piece => Disc {
    center: piece.node.at,
    radius: piece.kind.radius + bend_reach / 2.0,
  })

  pairs = neighbors.overlapping(discs)
  for i, slope in slopes(pieces, pairs) { pieces[i].slide(slope) }
  for (i, j) in pairs { bump(edit pieces, i, j) }
  for edit piece in pieces {
    keep_within(edit piece.node, bowl_radius - piece.kind.radius)
  }
}

// The broth between two pieces.
pub fn gap(one: Piece, other: Piece) -> F64 {
  distance(one.node.at, other.node.at) - one.kind.radius - other.kind.radius
}

pub fn Piece.gap_to_wall(self) -> F64 { bowl_radius - @node.at.length() - @kind.radius }

// The pull on each piece from the bends that its neighbors make. Its own kind's is limited apart
// from the other's, which a large raft would otherwise drown out.
fn slopes(pieces: [Piece], pairs: [(Size, Size)]) -> List<Vec> {
  var alike = List.filled(pieces.size, origin), unlike = List.filled(pieces.size, origin)
  for (i, j) in pairs {
    likeness = pieces[i].kind.lift * pieces[j].kind.lift
    strength = attraction * likeness * falloff(gap(pieces[i], pieces[j]), bend_reach)
    pull = (pieces[j].node.at - pieces[i].node.at).normalize_or_zero() * strength
    edit pulls = if likeness > 0.0 { alike } else { unlike }
    pulls[i] += pull
    pulls[j] -= pull
  }

  List.filled_by(
    pieces.size,
    i => limited(alike[i], steepest_slope) + limited(unlike[i], steepest_slope),
  )
}

fn Piece.slide(edit self, slope: Vec) {
  outward = @node.at / bowl_radius * (bowl_slope + wall_slope * falloff(@gap_to_wall(), wall_reach))
  @node.velocity += (slope + outward) * tick_seconds
  @node.at += @node.velocity * tick_seconds

  // It swings to point down the slope, and along its path.
  @angle += heading(@angle).cross(slope * 0.01 + @node.velocity * 0.02) * tick_seconds
  @age += 1
}

// Pieces that meet stop dead against each other. The lighter gives way more.
fn bump(edit pieces: [Piece], i: Size, j: Size) {
  overlap = -gap(pieces[i], pieces[j])
  if overlap <= 0.0 { return }
  toward = (pieces[j].node.at - pieces[i].node.at).normalize() else heading(F64(j))
  closing = max(toward.dot(pieces[i].node.velocity - pieces[j].node.velocity), 0.0)
  share = pieces[j].kind.radius / (pieces[i].kind.radius + pieces[j].kind.radius)
  pieces[i].node.nudge(toward * closing, toward * overlap, -share)
  pieces[j].node.nudge(toward * closing, toward * overlap, 1.0 - share)
}

// A drop's edge pushes a piece along. A piece that has landed on top slides off the dome.
pub fn Piece.give_way_to(edit self, drop: Body) {
  spot = @contact_with(drop) else return
  leaving = spot.normal.dot(@node.velocity - drop.nodes[spot.edge].velocity)
  wanted = min(20.0 * (@kind.radius - spot.gap), 70.0)
  var push = max(wanted - leaving, 0.0)
  if @passage is :wading { push = min(push, dome_slope * tick_seconds) }
  @node.velocity += spot.normal * push
}

// The nearest point of a drop's edge, if the piece touches the drop or is on top of it.
pub fn Piece.contact_with(self, drop: Body) -> Nearest? {
  if distance(@node.at, drop.center) > drop.reach + @kind.radius { return none }
  spot = ring.nearest(drop.nodes, @node.at)
  if spot.gap < @kind.radius { spot } else { none }
}
