// Gives each drop its next shape, without hiding any of its oil or filling in any broth.
import ../physics/body { Body }
import ../physics/folding
import ../physics/measure { scrap_area }
import ../physics/ring { Node }
import ../physics/tension { respaced }
import ../rules/slick { Drop, Slick }

// `moved` is where the physics would take each node of the drop at `at`.
pub fn next_body(slick: Slick, at: Int, take moved: List<Node>) -> Body {
  require 0 <= at < slick.drops.size
  claim slick.may_cover(at, result.area)

  drop = slick.drops[at]
  proposed = Body.of(respaced(moved, drop.oil)) else untangled(drop, edit moved)
  if proposed is some(whole) and slick.may_cover(at, whole.area) { return whole }

  // The last shape was a good one, so one that's near enough to it will be too.
  for share in [1.0, 0.5, 0.25, 0.125, 0.0625] {
    partial = Body.of(part_way(drop.body.nodes, moved, share)) else continue
    if slick.may_cover(at, partial.area) { return partial }
  }

  drop.body.halted()
}

// A drop that's hardly more than a scrap is just made round again.
fn untangled(drop: Drop, edit moved: [Node]) -> Body? {
  if ring.area(drop.body.nodes) < 2.0 * scrap_area { return drop.body.beaded() }
  folding.keep_apart(drop.body.nodes, edit moved)
  Body.of(respaced(moved, drop.oil))
}

fn part_way(last: [Node], moved: [Node], share: F64) -> List<Node> {
  List.filled_by(moved.size, i => Node { ..moved[i], at: last[i].at.mix(moved[i].at, share) })
}
