// A ring is a closed loop of moving nodes, in the order that gives it a positive area. Unlike an
// Outline it may be tangled, so it's what the physics works on between checks.
import math { tau }
import ./plane { Vec, distance, heading, origin }

pub data Node { at: Vec, velocity: Vec = origin }

// Gives a node its share of the change in velocity and in position that a collision calls for.
pub fn Node.nudge(edit self, kick: Vec, shove: Vec, share: F64) {
  @velocity += kick * share
  @at += shove * share
}

// Adds to the velocity of a ring as a whole.
pub fn kick(edit nodes: [Node], change: Vec) {
  for edit node in nodes { node.velocity += change }
}

pub fn circle(center: Vec, radius: F64, count: Int) -> List<Node> {
  List.filled_by(count, i => Node { at: center + heading(tau * F64(i) / F64(count)) * radius })
}

pub fn after(nodes: [Node], i: Size) -> Size {
  if i + 1 == nodes.size { 0 } else { i + 1 }
}

pub fn before(nodes: [Node], i: Size) -> Size {
  if i == 0 { nodes.size - 1 } else { i - 1 }
}

pub fn between(a: Node, b: Node, fraction: F64) -> Node {
  Node { at: a.at.mix(b.at, fraction), velocity: a.velocity.mix(b.velocity, fraction) }
}

// A ring is drawn with its corners cut off, which leaves two new ones on each of its edges.
pub fn rounded_corner(nodes: [Node], corner: Size) -> Node {
  edge = corner / 2
  between(nodes[edge], nodes[after(nodes, edge)], if corner % 2 == 0 { 0.25 } else { 0.75 })
}

// The nodes from `first` round to `last`, with both of those.
pub fn arc(nodes: [Node], first: Int, last: Int) -> List<Node> {
  count = (last - first).floor_mod(nodes.size) + 1
  List.filled_by(count, i => nodes[(first + i) % nodes.size])
}

pub fn area(nodes: [Node]) -> F64 {
  var twice = 0.0
  for i, node in nodes { twice += node.at.cross(nodes[after(nodes, i)].at) }
  twice / 2.0
}

pub fn perimeter(nodes: [Node]) -> F64 {
  var total = 0.0
  for i, node in nodes { total += distance(node.at, nodes[after(nodes, i)].at) }
  total
}

// The mean of the nodes' positions, and of their velocities.
pub fn mean(nodes: [Node]) -> Node {
  var at = origin, velocity = origin
  for node in nodes {
    at += node.at
    velocity += node.velocity
  }

  Node { at: at / F64(nodes.size), velocity: velocity / F64(nodes.size) }
}

// The unit vector that points out of the ring at a node.
pub fn outward(nodes: [Node], i: Size) -> Vec {
  (nodes[before(nodes, i)].at - nodes[after(nodes, i)].at).perpendicular().normalize_or_zero()
}

pub fn contains(nodes: [Node], point: Vec) -> Bool {
  var is_inside = false
  for i, node in nodes {
    a = node.at
    b = nodes[after(nodes, i)].at
    if (a.y > point.y) == (b.y > point.y) { continue }
    if point.x < a.x + (point.y - a.y) / (b.y - a.y) * (b.x - a.x) { is_inside = not is_inside }
  }

  is_inside
}

// The point of a ring that's nearest to some other point. It's a fraction of the way along an edge.
// `normal` points out of the ring, and `gap` is negative if the other point is inside.
pub data Nearest { edge: Size, fraction: F64, normal: Vec, gap: F64 }

pub fn nearest(nodes: [Node], point: Vec) -> Nearest {
  var edge: Size = 0, fraction = 0.0, least = F64.infinity()
  for i, node in nodes {
    along = nodes[after(nodes, i)].at - node.at
    offset = point - node.at
    share = (along.dot(offset) / max(along.length_squared(), 1e-9)).clamp(0.0, 1.0)
    squared = (offset - along * share).length_squared()
    if squared < least { (edge, fraction, least) = (i, share, squared) }
  }

  // Past a sharp corner, a point can be behind its nearest edge and still be outside the ring.
  gap = if contains(nodes, point) { -least.sqrt() } else { least.sqrt() }
  away = point - nodes[edge].at.mix(nodes[after(nodes, edge)].at, fraction)
  normal = if gap.abs() > 1e-6 { away / gap } else { outward(nodes, edge) }
  Nearest { edge, fraction, normal, gap }
}
