// How two outlines become one. Each is opened where they touch, and the ends are joined. That makes
// a peanut, whose own tension snaps it open and sets it quivering.
import ./body { Body }
import ./contact { cushion }
import ./ring { Node, after, before }

pub fn fuse(large: Body, small: Body) -> Body {
  // A drop that has been driven right inside the other has no edge to add.
  if large.contains(small.center) { return large }
  Body.of(free_edge(large.nodes, small.nodes) + free_edge(small.nodes, large.nodes)) else large
}

// All of a ring but the stretch that lies against the other, which is never more than half of it.
fn free_edge(nodes: [Node], other: [Node]) -> List<Node> {
  gaps = nodes.map(node => ring.nearest(other, node.at).gap)
  var closest: Size = 0
  for i, gap in gaps {
    if gap < gaps[closest] { closest = i }
  }

  var first = after(nodes, closest), last = before(nodes, closest)
  for _ in 1..nodes.size / 4 {
    if gaps[first] < cushion { first = after(nodes, first) }
    if gaps[last] < cushion { last = before(nodes, last) }
  }

  ring.arc(nodes, first, last)
}
