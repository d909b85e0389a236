// How the currents carry the oil.
import ../physics/body { Body }
import ../physics/broth { Broth }
import ../physics/plane { Vec, limited, tick_seconds }
import ../physics/ring { Node }
import ../rules/slick { Drop }

// The nodes of each drop, after the broth has dragged on them for a tick.
pub fn carried(drops: [Drop], broth: Broth) -> List<List<Node>> {
  drops.map(drop => {
    inward = inward_drift(drop.body.center, broth.spin)
    turn = turning_force(drop.body, broth.spin) * tick_seconds
    drop.body.nodes.map(node => Node {
      at: node.at,
      velocity: dragged(node.velocity, broth.velocity(node.at) + inward) + turn,
    })
  })
}

// Still broth drags lightly, so a drop can quiver. A fast current grips hard enough to tear one.
pub fn dragged(velocity: Vec, current: Vec) -> Vec {
  drag = min(2.6 + current.length() / 20.0, 16.0)
  velocity.mix(current, drag * tick_seconds)
}

// Oil is lighter than broth, so a whirlpool draws it to the middle. A lazy turn doesn't.
fn inward_drift(at: Vec, spin: F64) -> Vec {
  limited(at * -0.8, 70.0) * (spin.abs() - 0.15).clamp(0.0, 0.7)
}

// A whirlpool's slope also bends a drop's path, or its momentum would fling it to the wall.
fn turning_force(body: Body, spin: F64) -> Vec {
  own_spin = body.center.cross(body.velocity) / max(body.center.length_squared(), 1.0)
  body.center * -min(own_spin * own_spin, 4.0 * spin * spin)
}
