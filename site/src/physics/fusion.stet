// How two outlines become one. Each is opened where they touch, and the ends are joined. That makes
// a peanut, whose own tension snaps it open and sets it quivering.
import ./body { Body }
import ./contact { cushion }
import ./ring { Node, after, before }

pub fn fuse(large: Body, small: Body) -> Body {
  // They may touch in several places, and both have to be opened at the same one.
  closest = closest_node(small.nodes, large.nodes)
  spot = ring.nearest(large.nodes, small.nodes[closest].at)
  facing = if spot.fraction < 0.5 { spot.edge } else { after(large.nodes, spot.edge) }

  // A wide opening can lose a drop that's wrapped round the other, and then a narrow one does
  // better. Neither adds anything for a drop that has been driven right inside.
  var best = copy large
  for widest in [0.5, 0.0] {
    large_edge = free_edge(large.nodes, facing, small.nodes, widest)
    small_edge = free_edge(small.nodes, closest, large.nodes, widest)
    fused = Body.of(large_edge + small_edge, leeway: F64.infinity()) else continue
    if ring.area(fused.nodes) > ring.area(best.nodes) { best = fused }
  }

  best
}

fn closest_node(nodes: [Node], other: [Node]) -> Size {
  gaps = nodes.map(node => ring.nearest(other, node.at).gap)
  var closest: Size = 0
  for i, gap in gaps {
    if gap < gaps[closest] { closest = i }
  }

  closest
}

// All of a ring but its node at `opening`, and the stretch round that which lies against the other
// ring. `widest` is the most that this may be, as a share of the ring.
fn free_edge(nodes: [Node], opening: Size, other: [Node], widest: F64) -> List<Node> {
  var first = after(nodes, opening), last = before(nodes, opening)
  for _ in 1..(F64(nodes.size) * widest / 2.0).to_int_clamped(1, nodes.size) {
    if ring.nearest(other, nodes[first].at).gap < cushion { first = after(nodes, first) }
    if ring.nearest(other, nodes[last].at).gap < cushion { last = before(nodes, last) }
  }

  ring.arc(nodes, first, last)
}
