// Joins the drops whose film has drained.
import ../physics/fusion { fuse }
import ../physics/measure { radius_of }
import ../rules/films { Pair }
import ../rules/slick { Slick, has_both, has_drop }
import ./crowding { Press }
import ./splash { Splash }

// One move has been made, and it left one drop with just the oil of this pair.
pub spec fn has_only_joined(before: Slick, after: Slick, pair: Pair) -> Bool {
  after.moves == before.moves + 1
    and after.drops.size == before.drops.size - 1
    and not has_both(after.drops, pair)
    and every one in before.drops {
      every other in before.drops {
        if one.id == pair.low and other.id == pair.high {
          any drop in after.drops { pair.has(drop.id) and drop.oil == one.oil + other.oil }
        }
      }
    }
}

// The larger drop keeps its id, and so its films with its other neighbors.
pub fn merge_if_drained(edit slick: Slick, press: Press) -> Splash? {
  spec is_drained = old slick.films.is_drained(press.pair)
  claim slick.poured == old slick.poured and identical(slick.films, old slick.films)
  claim if is_drained { not has_both(slick.drops, press.pair) }
  claim if is_drained and has_both(old slick.drops, press.pair) {
    has_only_joined(old slick, slick, press.pair)
  } else {
    identical(slick, old slick)
  }

  claim every drop in slick.drops { has_drop(old slick.drops, drop.id) }
  claim every drop in old slick.drops {
    has_drop(slick.drops, drop.id) or (is_drained and press.pair.has(drop.id))
  }

  if not slick.films.is_drained(press.pair) { return none }

  // Either drop may have been swallowed earlier in this tick.
  low = try slick.find(press.pair.low)
  high = try slick.find(press.pair.high)
  (kept, lost) = if slick.drops[low].oil >= slick.drops[high].oil {
    (low, high)
  } else {
    (high, low)
  }

  splash = Splash {
    cause: :joined(slick.drops[kept].id, slick.drops[lost].id),
    at: press.at,
    radius: radius_of(slick.drops[lost].oil),
  }

  body = fuse(slick.drops[kept].body, slick.drops[lost].body)
  if slick.join(kept, lost, body) { splash } else { none }
}
