// How one outline becomes two.
import math { tau }
import ./body { Body, node_spacing }
import ./contact { cushion }
import ./measure { radius_of, scrap_area }
import ./plane { Vec }
import ./ring { Node }

// The ends of a broken neck spring back at this speed.
const recoil = 45.0

// The line across a ring from one node to another.
pub data Neck { from: Size, to: Size }

// `share` is the piece's oil, which is never more than the rest's.
pub data Parting { rest: Body, piece: Body, share: Int, at: Vec }

// The oil is shared by area, to the nearest unit, unless each side's share has been settled.
pub type Sharing = by_area(oil: Int) | exactly(one: Int, other: Int)

// It's none if there aren't two drops to be had.
pub fn part(one_side: [Node], other_side: [Node], sharing: Sharing) -> Parting? {
  if sharing is :by_area(oil) and oil < 2 { return none }
  one = try Body.of(sealed(one_side))
  other = try Body.of(sealed(other_side))
  (is_one_smaller, share) = sharing.smaller_share(ring.area(one.nodes), ring.area(other.nodes))
  (piece, rest) = if is_one_smaller { (one, other) } else { (other, one) }
  Parting { rest, piece, share, at: one_side[0].at.mix(other_side[0].at, 0.5) }
}

// Whether the first side gets the smaller share, and what that share is.
fn Sharing.smaller_share(self, one_area: F64, other_area: F64) -> (Bool, Int) {
  match self {
    :exactly(one, other) => (one < other, min(one, other))
    :by_area(oil) => {
      fraction = min(one_area, other_area) / (one_area + other_area)
      (one_area < other_area, (fraction * F64(oil)).round().to_int_clamped(1, oil / 2))
    }
  }
}

pub fn Neck.part(self, nodes: [Node], oil: Int) -> Parting? {
  part(ring.arc(nodes, @from, @to), ring.arc(nodes, @to, @from), :by_area(oil))
}

// Closes an arc into a ring, and backs it away from the break.
fn sealed(take arc: List<Node>) -> List<Node> {
  away = (arc[0].at - arc[arc.size - 1].at).perpendicular().normalize_or_zero()
  arc.push(ring.between(arc[arc.size - 1], arc[0], 0.5))
  for edit node in arc {
    node.at += away * (cushion / 2.0)
    node.velocity += away * recoil
  }

  arc
}

// Finds a place where a stretched drop has thinned to a thread, and is still thinning.
pub fn find_neck(nodes: [Node], oil: Int) -> Neck? {
  if is_roundish(nodes, oil) { return none }
  thread = 1.1 * node_spacing(radius_of(oil))
  for from in 0..nodes.size {
    for to in from + 5..min(nodes.size, from + nodes.size - 4) {
      across = nodes[to].at - nodes[from].at
      if across.length_squared() > thread * thread { continue }
      if across.dot(nodes[to].velocity - nodes[from].velocity) >= 0.0 { continue }
      if holds_a_drop(nodes, from, to) and holds_a_drop(nodes, to, from) {
        return Neck { from, to }
      }
    }
  }

  none
}

fn is_roundish(nodes: [Node], oil: Int) -> Bool {
  ring.perimeter(nodes) < 1.12 * tau * radius_of(oil)
}

fn holds_a_drop(nodes: [Node], from: Size, to: Size) -> Bool {
  ring.area(ring.arc(nodes, from, to)) > scrap_area
}
