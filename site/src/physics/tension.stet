// How a drop moves by itself. Its edge is under tension and its area is fixed, so it pulls itself
// round. Its nodes have momentum, so it overshoots and quivers on the way.
import ./body { node_spacing }
import ./measure { area_of, radius_of }
import ./plane { Vec, distance, limited, oil_range, tick_seconds }
import ./ring { Node, after, before }

const top_speed = 900.0

// The share of the difference from its neighbors' velocity that a node loses in a tick.
const viscosity = 0.3

// A drop that's far from its proper area, as one that has just landed is, spreads at this speed.
const spreading_speed = 110.0

// Moves a ring on by one tick, once the forces from outside have been added to its velocities.
// Each node keeps its place in the list.
pub fn advance(take nodes: List<Node>, oil: Int) -> List<Node> {
  radius = radius_of(oil)
  tighten(edit nodes, radius)
  hold_area(edit nodes)
  for edit node in nodes {
    node.velocity = limited(node.velocity, top_speed)
    node.at += node.velocity * tick_seconds
  }

  even_out(edit nodes)
  restore_area(edit nodes, area_of(oil))
  for edit node in nodes { keep_within(edit node, oil_range) }
  nodes
}

// Stops a node at the wall, along which it can still slide.
pub fn keep_within(edit node: Node, radius: F64) {
  if node.at.length_squared() <= radius * radius { return }
  outward = node.at.normalize_or_zero()
  node.at = outward * radius
  node.velocity -= outward * max(node.velocity.dot(outward), 0.0)
}

// Each edge pulls its two ends together, and evens out their velocities.
fn tighten(edit nodes: [Node], radius: F64) {
  pull = ripple_speed(radius).powi(2) * tick_seconds / node_spacing(radius)
  tugs = List.filled_by(nodes.size, i => tug(nodes[i], nodes[after(nodes, i)], pull))
  for i in 0..nodes.size { nodes[i].velocity += tugs[i] - tugs[before(nodes, i)] }
}

// A ripple has to travel less than one edge in a tick, or it would grow without end. So a small
// drop, whose edges are short, has slower ones.
fn ripple_speed(radius: F64) -> F64 { min(45.0 * radius.sqrt(), 265.0) }

fn tug(node: Node, next: Node, pull: F64) -> Vec {
  (next.at - node.at).normalize_or_zero() * pull
    + (next.velocity - node.velocity) * (viscosity / 2.0)
}

// The oil's pressure cancels whatever part of the motion would change the area.
pub fn hold_area(edit nodes: [Node]) {
  var growth = 0.0, weight = 1e-9
  for i, node in nodes {
    slope = area_slope(nodes, i)
    growth += slope.dot(node.velocity)
    weight += slope.length_squared()
  }

  for i in 0..nodes.size {
    nodes[i].velocity -= area_slope(nodes, i) * (growth / weight)
  }
}

// How the ring's area changes as a node moves.
fn area_slope(nodes: [Node], i: Size) -> Vec {
  (nodes[before(nodes, i)].at - nodes[after(nodes, i)].at).perpendicular() / 2.0
}

pub fn restore_area(edit nodes: [Node], target: F64) {
  limit = spreading_speed * tick_seconds
  shift = ((target - ring.area(nodes)) / ring.perimeter(nodes)).clamp(-limit, limit)
  normals = List.filled_by(nodes.size, i => ring.outward(nodes, i))
  for i, normal in normals { nodes[i].at += normal * shift }
}

// Slides each node along the edge toward the middle of its neighbors, which hardly changes the
// shape.
fn even_out(edit nodes: [Node]) {
  slides = List.filled_by(nodes.size, i => {
    last = nodes[before(nodes, i)].at
    next = nodes[after(nodes, i)].at
    along = (next - last).normalize_or_zero()
    along * (0.3 * along.dot(last.mix(next, 0.5) - nodes[i].at))
  })

  for i, slide in slides { nodes[i].at += slide }
}

// Leaves out nodes where they're crowded, and adds some where the edge has been stretched.
pub fn respaced(nodes: [Node], oil: Int) -> List<Node> {
  spacing = node_spacing(radius_of(oil))
  var kept = List<Node>(), spare = nodes.size - 8, skipped_last = false
  for i, node in nodes {
    next = nodes[after(nodes, i)]
    gap = distance(node.at, next.at)
    skipped_last = gap < 0.6 * spacing and spare > 0 and not skipped_last
    if skipped_last { spare -= 1 } else { kept.push(node) }
    if gap > 1.5 * spacing { kept.push(ring.between(node, next, 0.5)) }
  }

  kept
}
