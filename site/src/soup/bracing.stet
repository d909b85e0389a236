// Keeps drops plump while they're pressed together and can't tear. A hard push would otherwise
// squeeze one into a thread, or drive the other right into it, and their join would hide oil.
import math { tau }
import ../physics/measure { radius_of }
import ../physics/plane { Vec, bowl_radius, heading, origin, vec }
import ../physics/ring { Node }
import ../rules/films { DropId }
import ../rules/slick { Drop }
import ./crowding { Press }
import ./slipping { share_kick }

// Two drops may close in at this speed, and by their mean radius each second besides. That
// flattens them well before their film has drained, but no more.
const closing_speed = 20.0

// A drop that's backed against the wall gives way no more than this much oil would.
const wall_weight = 1e6

// An edge starts to stiffen when it's this many times as long as a circle's, and then is taut.
const slack = 1.1
const taut = 1.5

// In each tick, a taut edge trades this share of its motion for a way back to round, at this rate.
const firmness = 0.6
const rounding_rate = 12.0

pub fn brace(drops: [Drop], presses: [Press], edit rings: [List<Node>]) {
  if presses.is_empty() { return }
  var places = Map<DropId, Size>(), is_pressed = List.filled(drops.size, false)
  for at, drop in drops { places[drop.id] = at }
  for press in presses {
    one = places.get(press.pair.low) else panic("a pressed drop is in the bowl")
    other = places.get(press.pair.high) else panic("a pressed drop is in the bowl")
    hold_off(drops, one, other, edit rings)
    is_pressed[one] = true
    is_pressed[other] = true
  }

  for at, drop in drops {
    if is_pressed[at] { firm_up(edit rings[at], radius_of(drop.oil)) }
  }
}

// Whatever speed is too much for the two to close in at goes to shove them along as a pair.
fn hold_off(drops: [Drop], one: Size, other: Size, edit rings: [List<Node>]) {
  way = (drops[other].body.center - drops[one].body.center).normalize_or_zero()
  near = Retreat.of(drops[one].oil, rings[one], -way)
  far = Retreat.of(drops[other].oil, rings[other], way)
  allowed = closing_speed + (radius_of(drops[one].oil) + radius_of(drops[other].oil)) / 2.0
  excess = -(near.speed + far.speed) - allowed
  if excess <= 0.0 { return }
  share_kick(one, other, (near.weight, far.weight), way, edit rings, scale: excess)
}

// How fast a drop is backing away, and how hard it is to shove that way.
data Retreat { speed: F64, weight: F64 }

fn Retreat.of(oil: Int, nodes: [Node], way: Vec) -> Retreat {
  speed = ring.mean(nodes).velocity.dot(way)
  is_at_wall =
    nodes.any(node => node.at.dot(way) > bowl_radius / 2.0 and node.at.length() > bowl_radius - 2.0)
  if is_at_wall {
    Retreat { speed: min(speed, 0.0), weight: wall_weight }
  } else {
    Retreat { speed, weight: F64(oil) }
  }
}

// Steers each node of a stretched ring toward its own place on a circle.
fn firm_up(edit nodes: [Node], radius: F64) {
  stretch = ring.perimeter(nodes) / (tau * radius)
  if stretch <= slack { return }
  share = firmness * min((stretch - slack) / (taut - slack), 1.0)
  middle = ring.mean(nodes)
  for i, place in nearest_circle(nodes, radius) {
    homeward = middle.velocity + (middle.at + place - nodes[i].at) * rounding_rate
    nodes[i].velocity = nodes[i].velocity.mix(homeward, share)
  }
}

// A place round the origin for each node, evenly spaced, and turned to lie as the nodes do.
fn nearest_circle(nodes: [Node], radius: F64) -> List<Vec> {
  spokes = List.filled_by(nodes.size, i => heading(tau * F64(i) / F64(nodes.size)))
  var fit = origin
  for i, spoke in spokes { fit += vec(spoke.dot(nodes[i].at), spoke.cross(nodes[i].at)) }
  turn = fit.normalize_or_zero() * radius
  spokes.map(spoke => spoke * turn.x + spoke.perpendicular() * turn.y)
}
