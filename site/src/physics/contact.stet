// Drops that meet don't merge at once. A cushion of broth holds them apart, and they flatten
// against it.
import ./plane { Vec, origin }
import ./ring { Nearest, Node }

pub const cushion = 3.0

// The speed that a node gains in a tick for each unit that it has sunk into the cushion.
const stiffness = 28.0
const damping = 0.5
const friction = 0.3

// The farthest that a node is moved in a tick, to get it out of another drop.
const longest_shove = 5.0

// One of the two drops in a contact.
pub data Side { center: Vec, reach: F64, oil: Int }

// The place where a cushion is thinnest, and how far it has been squeezed there.
pub data Squeeze { at: Vec = origin, depth: F64 = 0.0 }

// Pushes two rings apart wherever they touch. The smaller drop's nodes are closer together, so it's
// enough to test those against the larger's edges.
pub fn collide(
  edit small: [Node],
  small_side: Side,
  edit large: [Node],
  large_side: Side,
) -> Squeeze {
  var hardest = Squeeze {}
  if ring.nearest(large, small_side.center).gap > small_side.reach + cushion { return hardest }

  small_mass = F64(small_side.oil) / F64(small.size)
  large_mass = F64(large_side.oil) / F64(large.size)
  for edit node in small {
    if plane.distance(node.at, large_side.center) > large_side.reach + cushion { continue }
    spot = ring.nearest(large, node.at)
    depth = cushion - spot.gap
    if depth <= 0.0 { continue }
    if depth > hardest.depth {
      hardest = Squeeze { at: node.at - spot.normal * (spot.gap / 2.0), depth }
    }

    rebound(edit node, edit large, spot, large_mass / (small_mass + large_mass))
  }

  hardest
}

// `share` is the part of the change that falls to the node, and the edge takes the rest.
fn rebound(edit node: Node, edit large: [Node], spot: Nearest, share: F64) {
  next = ring.after(large, spot.edge)
  relative = node.velocity - large[spot.edge].velocity.mix(large[next].velocity, spot.fraction)
  parting = relative.dot(spot.normal)
  sliding = relative - spot.normal * parting
  spring = stiffness * min(cushion - spot.gap, 2.0 * cushion)
  kick = spot.normal * max(spring - damping * parting, 0.0) - sliding * friction
  shove = spot.normal * (-spot.gap).clamp(0.0, longest_shove)
  node.nudge(kick, shove, share)
  large[spot.edge].nudge(kick, shove, (share - 1.0) * (1.0 - spot.fraction))
  large[next].nudge(kick, shove, (share - 1.0) * spot.fraction)
}
