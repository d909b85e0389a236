// Which drops are touching, and which of those are being pressed together.
import ../physics/contact { Side, collide, cushion }
import ../physics/neighbors { Disc }
import ../physics/plane { Vec }
import ../physics/ring { Node }
import ../rules/films { Pair }
import ../rules/slick { Drop, has_both }

// Drops that merely rest against each other squeeze the cushion less than this, and never merge.
const pressing_depth = 0.6

pub data Press { pair: Pair, at: Vec }

// Pushes apart the rings of the drops that touch, and returns where they're pressed together.
pub fn jostle(drops: [Drop], edit rings: [List<Node>]) -> List<Press> {
  claim every press in result { has_both(drops, press.pair) }

  discs =
    drops.map(drop => Disc { center: drop.body.center, radius: drop.body.reach + cushion / 2.0 })
  var presses = List<Press>()
  for (i, j) in neighbors.overlapping(discs) {
    (small, large) = if drops[i].oil <= drops[j].oil { (i, j) } else { (j, i) }
    var small_ring = replace(edit rings[small], [])
    squeeze =
      collide(edit small_ring, side_of(drops[small]), edit rings[large], side_of(drops[large]))
    rings[small] = small_ring
    if squeeze.depth > pressing_depth {
      presses.push(Press { pair: Pair(drops[i].id, drops[j].id), at: squeeze.at })
    }
  }

  presses
}

fn side_of(drop: Drop) -> Side {
  Side { center: drop.body.center, reach: drop.body.reach, oil: drop.oil }
}
