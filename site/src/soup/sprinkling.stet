// Adding oil and garnishes to the bowl, for as long as a hand is held over it.
import math { tau }
import ../physics/body { Body }
import ../physics/garnish { Kind, Piece }
import ../physics/measure { radius_of }
import ../physics/plane { Vec, bowl_radius, limited, oil_range, scatter }
import ../physics/ring { Node }
import ../rules/slick { capacity }
import ./hand { Hand }
import ./soup { Soup }
import ./splash { Splash }

// Each starts at once, so that the briefest tap adds something.
pub fn sprinkle(edit soup: Soup, hand: Hand) {
  match hand.tool {
    :oil if hand.age % 6 == 0 => drip(edit soup, hand.tip)
    :scallion if hand.age % 8 == 0 => toss(edit soup, :scallion, hand.tip)
    :sesame if hand.age % 3 == 0 => toss(edit soup, :sesame, hand.tip)
    else => {}
  }
}

// A drip that falls on oil has no broth to drain, so it swells the drop that it lands in.
fn drip(edit soup: Soup, tip: Vec) {
  spec total = old soup.slick.poured
  claim total <= soup.slick.poured <= total + 9
  claim if old soup.slick.drops.size < 500 { soup.slick.poured >= min(total + 3, 2400) }

  oil = min(soup.rng.between(3, 9), capacity - soup.slick.poured)
  if oil == 0 { return }
  radius = radius_of(oil)
  at = limited(tip, oil_range - radius)
  if soup.slick.drops.find_where(drop => drop.body.contains(at)) is some(beneath) {
    soup.slick.top_up(beneath, oil)
  } else {
    // It lands as a bead, and then spreads.
    if not soup.slick.pour(oil, Body.round(at, radius / 2.0)) { return }
  }

  soup.splashes.push(Splash { cause: :dripped, at, radius })
}

fn toss(edit soup: Soup, kind: Kind, tip: Vec) {
  if not soup.has_room_for(kind) { return }
  throw = scatter(edit soup.rng, 26.0)
  at = limited(tip + throw, bowl_radius - kind.radius)
  soup.add_piece(Piece {
    kind,
    node: Node { at, velocity: throw * 2.5 },
    angle: soup.rng.float() * tau,
  })

  soup.splashes.push(Splash { cause: :tossed, at, radius: kind.radius })
}
