// Slow, plain ways to measure rings, which share no code with the physics that they check.
import math { pi, tau }
import random { Rng }
import ./plane { Vec, distance, heading }
import ./ring { Node }

// A ring round the origin that may have any number of sharp points and deep bays.
pub fn jagged_ring(edit rng: Rng) -> List<Node> {
  count = rng.between(5, 24)
  List.filled_by(count, i => Node {
    at: heading(tau * (F64(i) + 0.8 * rng.float()) / F64(count)) * (5.0 + 145.0 * rng.float()),
  })
}

// How far a point is outside a ring, or less than 0 if it's inside. The edges go once round a
// point that's inside.
pub fn gap_to(nodes: [Node], point: Vec) -> F64 {
  var least = F64.infinity(), turn = 0.0
  for i, node in nodes {
    (start, end) = (node.at - point, nodes[(i + 1) % nodes.size].at - point)
    turn += start.cross(end).atan2(start.dot(end))
    least = min(least, start.length())
    is_abreast = start.dot(end - start) < 0.0 and end.dot(end - start) > 0.0
    if is_abreast {
      least = min(least, start.cross(end).abs() / distance(start, end))
    }
  }

  if turn.abs() > pi { -least } else { least }
}

// The broth between two rings, or less than 0 if a node of one is inside the other.
pub fn gap_between(one: [Node], other: [Node]) -> F64 {
  var least = F64.infinity()
  for node in one { least = min(least, gap_to(other, node.at)) }
  for node in other { least = min(least, gap_to(one, node.at)) }
  least
}
