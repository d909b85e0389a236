// How the currents carry the oil.
import ./physics/broth { Broth }
import ./physics/plane { Vec, limited, tick_seconds }
import ./physics/ring { Node }
import ./rules/slick { Drop }

// The share of its lag behind the broth that a drop makes up, per second.
pub const drag = 3.0

// The nodes of each drop, after the broth has dragged on them for a tick.
pub fn carried(drops: [Drop], broth: Broth) -> List<List<Node>> {
  spin = broth.spin()
  drops.map(drop => {
    inward = inward_drift(drop.body.center, spin)
    drop.body.nodes.map(node => Node {
      at: node.at,
      velocity: node.velocity.mix(broth.velocity(node.at) + inward, drag * tick_seconds),
    })
  })
}

// Oil is lighter than broth, so a whirlpool draws it to the middle. The first term only makes up
// for the drop's momentum, which would fling it outward.
fn inward_drift(at: Vec, spin: F64) -> Vec { (at / drag + limited(at, 35.0)) * (-spin * spin) }
