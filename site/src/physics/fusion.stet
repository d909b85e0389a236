// How two outlines become one. Each is opened where they touch, and the ends are joined. That makes
// a peanut, whose own tension snaps it open and sets it quivering.
import ./body { Body }
import ./contact { cushion }
import ./folding { clearance }
import ./measure { scrap_area }
import ./plane { oil_range }
import ./ring { Node, after, before }
import ./tension { keep_within }

// Two drops that overlap by more than this aren't side by side. One has been driven into the other.
const deepest_graze = 3.0 * cushion

pub fn fuse(large: Body, small: Body) -> Body {
  both = large.area + small.area
  fused = bridged(large, small)
  error = (fused.area - both).abs()
  if F64(error) <= scrap_area { return fused }

  // If they graze somewhere else too, their join has a loop, and snipping that has hidden a lobe or
  // filled in a bay. So they're eased apart first.
  var large_nodes = copy large.nodes, small_nodes = copy small.nodes
  for _ in 0..3 {
    ease_away(edit small_nodes, large_nodes)
    ease_away(edit large_nodes, small_nodes)
  }

  eased = bridged(Body.of(large_nodes) else return fused, Body.of(small_nodes) else return fused)
  if (eased.area - both).abs() < error { eased } else { fused }
}

// Moves the nodes that graze the other ring half of the way to being clear of it.
fn ease_away(edit nodes: [Node], other: [Node]) {
  for edit node in nodes {
    spot = ring.nearest(other, node.at)
    if -deepest_graze < spot.gap < clearance {
      node.at += spot.normal * ((clearance - spot.gap) / 2.0)
      keep_within(edit node, oil_range)
    }
  }
}

fn bridged(large: Body, small: Body) -> Body {
  // They may touch in several places, and both have to be opened at the same one.
  closest = closest_node(small.nodes, large.nodes)
  spot = ring.nearest(large.nodes, small.nodes[closest].at)
  facing = if spot.fraction < 0.5 { spot.edge } else { after(large.nodes, spot.edge) }

  // A wide opening can lose a drop that's wrapped round the other, and then a narrow one does
  // better. Neither adds anything for a drop that has been driven right inside.
  var best = copy large
  for widest in [0.5, 0.0] {
    large_edge = free_edge(large.nodes, facing, small.nodes, widest)
    small_edge = free_edge(small.nodes, closest, large.nodes, widest)
    fused = Body.of(large_edge + small_edge, leeway: F64.infinity()) else continue
    if ring.area(fused.nodes) > ring.area(best.nodes) { best = fused }
  }

  best
}

fn closest_node(nodes: [Node], other: [Node]) -> Size {
  gaps = nodes.map(node => ring.nearest(other, node.at).gap)
  var closest: Size = 0
  for i, gap in gaps {
    if gap < gaps[closest] { closest = i }
  }

  closest
}

// All of a ring but its node at `opening`, and the stretch round that which lies against the other
// ring. `widest` is the most that this may be, as a share of the ring.
fn free_edge(nodes: [Node], opening: Size, other: [Node], widest: F64) -> List<Node> {
  var first = after(nodes, opening), last = before(nodes, opening)
  for _ in 1..(F64(nodes.size) * widest / 2.0).to_int_clamped(1, nodes.size) {
    if ring.nearest(other, nodes[first].at).gap < cushion { first = after(nodes, first) }
    if ring.nearest(other, nodes[last].at).gap < cushion { last = before(nodes, last) }
  }

  ring.arc(nodes, first, last)
}
