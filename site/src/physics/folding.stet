// What happens where a drop's edge runs into itself, across a thread of oil or a bay of broth. Each
// stretch is kept on the side that it came from, so the thread holds and the bay stays open.
import ./neighbors { Disc }
import ./plane { Vec, distance, oil_range }
import ./ring { Node, after, rounded_corner }
import ./tension { keep_within }

// Stretches that have met are set this far apart.
pub const clearance = 1.5

// Edges that are within this many of each other can only make a loop that's small enough to snip.
const neighborhood = 4

// Parting two stretches can push one into a third, so it's done this many times over.
const sweeps = 4

// A corner, and the point that was nearest to it on an edge that it might run into. `normal` is the
// way from that point to the corner, before they moved.
type Approach { corner: Size, edge: Size, fraction: F64, normal: Vec }

// Pushes apart the stretches of a ring that have met since its nodes were at `last`. This goes by
// the rounded corners, since it's only those that are known not to have been crossed already.
pub fn keep_apart(last: [Node], edit nodes: [Node]) {
  approaches = find_approaches(last, nodes)
  for _ in 0..sweeps {
    for approach in approaches { approach.fend_off(edit nodes) }
    for edit node in nodes { keep_within(edit node, oil_range) }
  }
}

fn find_approaches(last: [Node], nodes: [Node]) -> List<Approach> {
  count = 2 * last.size
  corners = List.filled_by(count, i => rounded_corner(last, i))

  // Each disc covers an edge, all the way along its move.
  discs = List.filled_by(count, i => {
    (start, end) = (corners[i].at, corners[after(corners, i)].at)
    travel = rounded_corner(nodes, i).at - start
    Disc {
      center: (start + end + travel) / 2.0,
      radius: (distance(start, end) + travel.length()) / 2.0 + clearance,
    }
  })

  var approaches = List<Approach>()
  for (i, j) in neighbors.overlapping(discs) {
    if min(j - i, count - (j - i)) <= neighborhood { continue }
    approaches.push(Approach.of(corners, i, j))
    approaches.push(Approach.of(corners, j, i))
  }

  approaches
}

fn Approach.of(corners: [Node], corner: Size, edge: Size) -> Approach {
  along = corners[after(corners, edge)].at - corners[edge].at
  offset = corners[corner].at - corners[edge].at
  fraction = (along.dot(offset) / max(along.length_squared(), 1e-9)).clamp(0.0, 1.0)
  Approach { corner, edge, fraction, normal: (offset - along * fraction).normalize_or_zero() }
}

// The corner and the edge each give way by half, and stop closing in.
fn Approach.fend_off(self, edit nodes: [Node]) {
  next = (@edge + 1) % (2 * nodes.size)
  tip = rounded_corner(nodes, @corner)
  spot = ring.between(rounded_corner(nodes, @edge), rounded_corner(nodes, next), @fraction)
  depth = clearance - @normal.dot(tip.at - spot.at)
  if depth <= 0.0 { return }
  kick = @normal * max(@normal.dot(spot.velocity - tip.velocity), 0.0)
  for (corner, share) in [(@corner, 1.0), (@edge, @fraction - 1.0), (next, -@fraction)] {
    nodes[corner / 2].nudge(kick, @normal * depth, share / 2.0)
    nodes[after(nodes, corner / 2)].nudge(kick, @normal * depth, share / 2.0)
  }
}
