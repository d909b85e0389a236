// The shape and motion of one drop. Every new shape comes through `Body.of`, and so through the
// proved check in rules/outline.
import math { pi, tau }
import ../rules/grid { Coordinate, Corner, grid_limit }
import ../rules/outline { Outline }
import ./measure { scrap_area }
import ./plane { Vec, bowl_radius, distance, limited, origin, vec }
import ./ring { Node }

const grid_steps_per_unit = 1024.0
const smallest_bead = 3.0

pub type Body {
  pub readonly nodes: List<Node>,
  // The ring with its corners rounded off. This is what the page draws.
  pub readonly outline: Outline,
  pub readonly center: Vec,
  pub readonly velocity: Vec,
  // How far the farthest node is from the center.
  pub readonly reach: F64,
  // The ring's area, as a whole number so that claims can add it up.
  pub readonly area: Size,
}

// Makes a body of a ring, after snipping off any loops in it. It's none if too little is left, or
// if the snips would hide or fill in more than `leeway` of area.
pub fn Body.of(take nodes: List<Node>, leeway: F64 = scrap_area) -> Body? {
  outline = Outline(rounded(nodes)) catch flaw {
    :crossing(earlier, later) = flaw else return none

    // The outline has two edges for each of the ring's.
    kept = without_loop(nodes, earlier / 2, later / 2)
    change = (ring.area(kept) - ring.area(nodes)).abs()
    return if change <= leeway { Body.of(kept, leeway: leeway - change) } else { none }
  }

  covered = ring.area(nodes)
  if not (covered > 0.0) { return none }
  area = try Size.of(try covered.round().to_int())
  middle = ring.mean(nodes)
  var reach = 0.0
  for node in nodes { reach = max(reach, distance(node.at, middle.at)) }
  Body { nodes, outline, center: middle.at, velocity: middle.velocity, reach, area }
}

pub fn Body.round(center: Vec, radius: F64) -> Body {
  count = (tau * radius / node_spacing(radius)).to_int_clamped(8, 200)
  Body.of(ring.circle(center, radius, count)) else panic("a circle doesn't cross itself")
}

// A circle of the same area, for a drop that has been crushed into a sliver with no next shape.
pub fn Body.beaded(self) -> Body {
  radius = max((ring.area(@nodes) / pi).sqrt(), smallest_bead)
  Body.round(limited(@center, bowl_radius - radius), radius)
}

// The same shape, with nothing in it moving.
pub fn Body.halted(self) -> Body {
  Body { ..self, nodes: @nodes.map(node => Node { at: node.at }), velocity: origin }
}

// How far apart a drop's nodes should be. A large drop bends gently, and so needs fewer.
pub fn node_spacing(radius: F64) -> F64 { min(0.7 * radius, 8.0 + radius / 40.0) }

pub fn Body.contains(self, point: Vec) -> Bool {
  distance(point, @center) <= @reach and ring.contains(@nodes, point)
}

// Where a corner of an outline is in the bowl.
pub fn position(corner: Corner) -> Vec { vec(F64(corner.x), F64(corner.y)) / grid_steps_per_unit }

// Cuts off each corner of a ring. That's done before the check and not while painting, so the line
// that's drawn is the very one that's known not to cross itself.
fn rounded(nodes: [Node]) -> List<Corner> {
  List.filled_by(2 * nodes.size, i => snap(ring.rounded_corner(nodes, i).at))
}

fn snap(point: Vec) -> Corner { Corner { x: to_grid(point.x), y: to_grid(point.y) } }

fn to_grid(length: F64) -> Coordinate {
  (length * grid_steps_per_unit).to_int_clamped(-grid_limit, grid_limit)
}

// Two edges that cross divide a ring into two loops, and this keeps the larger.
fn without_loop(nodes: [Node], earlier: Int, later: Int) -> List<Node> {
  inner = ring.arc(nodes, earlier + 1, later)
  outer = ring.arc(nodes, later + 1, earlier)
  if ring.area(inner) > ring.area(outer) { inner } else { outer }
}
