// Joins the drops whose film has drained.
import ../physics/fusion { fuse }
import ../physics/measure { radius_of }
import ../rules/slick { Slick }
import ./crowding { Press }
import ./splash { Splash }

// The larger drop keeps its id, and so its films with its other neighbors.
pub fn merge_if_drained(edit slick: Slick, press: Press) -> Splash? {
  if not slick.films.is_drained(press.pair) { return none }

  // Either drop may have been swallowed earlier in this tick.
  low = try slick.find(press.pair.low)
  high = try slick.find(press.pair.high)
  (kept, lost) = if slick.drops[low].oil >= slick.drops[high].oil {
    (low, high)
  } else {
    (high, low)
  }

  splash = Splash {
    cause: :joined(slick.drops[kept].id, slick.drops[lost].id),
    at: press.at,
    radius: radius_of(slick.drops[lost].oil),
  }

  body = fuse(slick.drops[kept].body, slick.drops[lost].body)
  if slick.join(kept, lost, body) { splash } else { none }
}
