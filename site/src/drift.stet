// How the currents carry the oil.
import ./physics/broth { Broth }
import ./physics/plane { Vec, limited, tick_seconds }
import ./physics/ring { Node }
import ./rules/slick { Drop }

// The nodes of each drop, after the broth has dragged on them for a tick.
pub fn carried(drops: [Drop], broth: Broth) -> List<List<Node>> {
  spin = broth.spin()
  drops.map(drop => {
    inward = whirlpool_pull(drop.body.center, spin) * tick_seconds
    drop.body.nodes.map(node => Node {
      at: node.at,
      velocity: dragged(node.velocity, broth.velocity(node.at)) + inward,
    })
  })
}

// Still broth drags lightly, so a drop can quiver. A fast current grips hard enough to tear one.
pub fn dragged(velocity: Vec, current: Vec) -> Vec {
  drag = min(2.6 + current.length() / 20.0, 16.0)
  velocity.mix(current, drag * tick_seconds)
}

// Oil is lighter than broth, so a whirlpool draws it to the middle. The first term only makes up
// for the drop's momentum, which would fling it outward.
fn whirlpool_pull(at: Vec, spin: F64) -> Vec { (at + limited(at * 3.0, 330.0)) * (-spin * spin) }
