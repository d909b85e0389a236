// Where a straight line runs through a ring, and how to pinch the ring shut along it.
import ./fission { Parting, Sharing }
import ./plane { Vec, distance, falloff }
import ./ring { Node, after }
import ./tension

// `along` is a unit vector.
pub data Line { through: Vec, along: Vec }

// `offset` is how far along the line it is from `through`.
pub data Crossing { edge: Size, node: Node, offset: F64 }

pub data Chord { entry: Crossing, exit: Crossing }

// A line may run through a bent drop more than once. This is the stretch nearest to `through`.
pub fn Chord.of(nodes: [Node], line: Line) -> Chord? {
  var found = crossings(nodes, line)
  found.sort_with((a, b) => a.offset < b.offset)
  var best: Chord? = none
  for ends in found.chunks(2) {
    chord = Chord { entry: ends[0], exit: ends[1] }
    if chord.middle().abs() < (best?.middle().abs() else F64.infinity()) { best = chord }
  }

  best
}

fn crossings(nodes: [Node], line: Line) -> List<Crossing> {
  var found = List<Crossing>()
  for edge, start in nodes {
    end = nodes[after(nodes, edge)]
    start_side = line.along.cross(start.at - line.through)
    end_side = line.along.cross(end.at - line.through)
    if (start_side > 0.0) == (end_side > 0.0) { continue }
    node = ring.between(start, end, start_side / (start_side - end_side))
    found.push(Crossing { edge, node, offset: line.along.dot(node.at - line.through) })
  }

  found
}

// How far along the line the chord's middle is.
pub fn Chord.middle(self) -> F64 { (@entry.offset + @exit.offset) / 2.0 }

pub fn Chord.length(self) -> F64 { @exit.offset - @entry.offset }

// Drives the nodes within `reach` of each end toward the middle, so as to arrive in this long.
pub fn Chord.pinch(self, edit nodes: [Node], reach: F64, seconds: F64) {
  along = (@exit.node.at - @entry.node.at).normalize_or_zero()
  speed = @length() / 2.0 / seconds
  drift = ring.mean(nodes).velocity
  for edit node in nodes {
    (to_entry, to_exit) = (distance(node.at, @entry.node.at), distance(node.at, @exit.node.at))
    inward = if to_entry < to_exit { along } else { -along }
    node.velocity =
      node.velocity.mix(drift + inward * speed, falloff(min(to_entry, to_exit), reach))
  }
}

// The nodes from one crossing round to the other, with both crossings.
fn lobe(nodes: [Node], from: Crossing, to: Crossing) -> List<Node> {
  [from.node] + ring.arc(nodes, from.edge + 1, to.edge) + [to.node]
}

// The part of the ring's area that's in the lobe from the entry round to the exit.
pub fn Chord.fraction(self, nodes: [Node]) -> F64 {
  ring.area(lobe(nodes, @entry, @exit)) / ring.area(nodes)
}

// Keeps the oil on its own side of the chord. The smaller lobe has the higher pressure, and would
// otherwise empty itself into the larger before the waist had closed.
pub fn Chord.dam(self, edit nodes: [Node], fraction: F64) {
  whole = ring.area(nodes)
  for (from, to, share) in [(@entry, @exit, fraction), (@exit, @entry, 1.0 - fraction)] {
    var side = lobe(nodes, from, to)
    tension.hold_area(edit side)
    tension.restore_area(edit side, whole * share)
    for i in 1..side.size - 1 { nodes[(from.edge + i) % nodes.size] = side[i] }
  }
}

// The first side is the lobe from the entry round to the exit.
pub fn Chord.part(self, nodes: [Node], sharing: Sharing) -> Parting? {
  fission.part(lobe(nodes, @entry, @exit), lobe(nodes, @exit, @entry), sharing)
}
