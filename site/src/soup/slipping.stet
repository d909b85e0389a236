// How fast one drop moves as it's seen from another, and how the two share a change in that.
import ../physics/plane { Vec }
import ../physics/ring { Node }
import ../rules/slick { Drop }

// The velocity of the other drop, as it's seen from the one.
pub fn slip(rings: [List<Node>], one: Int, other: Int) -> Vec {
  ring.mean(rings[other]).velocity - ring.mean(rings[one]).velocity
}

// Changes that, with each drop weighing as much as its oil.
pub fn add_slip(drops: [Drop], one: Int, other: Int, change: Vec, edit rings: [List<Node>]) {
  weights = (F64(drops[one].oil), F64(drops[other].oil))
  share_kick(one, other, weights, change, edit rings)
}

// Adds `scale` times `change` to the slip. The lighter drop takes more of it.
pub fn share_kick(
  one: Int,
  other: Int,
  weights: (F64, F64),
  change: Vec,
  edit rings: [List<Node>],
  scale: F64 = 1.0,
) {
  share = weights.0 / (weights.0 + weights.1)
  ring.kick(edit rings[other], change * (scale * share))
  ring.kick(edit rings[one], change * (scale * (share - 1.0)))
}
