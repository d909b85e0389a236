// Brings the garnishes to the rim once the broth is calm. Any slope can be balanced, by oil that's
// in the way or by other pieces, so a piece that stays stalled is moved on regardless.
import ../physics/body { Body }
import ../physics/broth { Broth }
import ../physics/garnish { Passage, Piece, have_same_kinds }
import ../physics/plane { Vec, bowl_radius, heading, origin, tick_seconds }
import ../physics/rafts
import ../rules/slick { Drop }

// Broth or oil that moves faster than this disturbs a piece, which then starts over.
const calm_speed = 10.0

// A piece that nears the rim more slowly than this is stalled. At this speed, it takes 100 seconds
// to get there from the middle.
const headway = 4.0

// A piece has 10 stalled seconds to find a raft before it drifts outward, and wades after 25.
const ticks_to_drift = 600
const ticks_to_wade = 1500
const drift_slope = 16.0

// This is well within what counts as touching, so a moored raft can shift and still be at the rim.
const mooring_gap = 1.0

// A piece that only leans on a drop overlaps it by less than this.
const leaning_depth = 1.0

// Finishes a tick for pieces that have just moved from `starts`.
pub fn gather(edit pieces: [Piece], starts: [Vec], broth: Broth, drops: [Drop]) {
  claim have_same_kinds(old pieces, pieces)

  for raft in rafts.among(pieces, mooring_gap) {
    is_at_rim = raft.any(i => pieces[i].gap_to_wall() < mooring_gap)

    // A loose raft has one way out, or it would be torn apart in the middle of the bowl.
    shared_way = way_out(pieces, raft)
    for i in raft {
      way = if is_at_rim { pieces[i].node.at.normalize_or_zero() } else { shared_way }
      edit piece = pieces[i]
      shortfall = max(headway * tick_seconds - way.dot(piece.node.at - starts[i]), 0.0)
      piece.passage = if broth.velocity(piece.node.at).length() > calm_speed {
        :adrift(0)
      } else {
        next_passage(piece, drops, is_at_rim, shortfall > 0.0)
      }

      urge(edit piece, way, shortfall)
    }
  }
}

fn way_out(pieces: [Piece], raft: [Size]) -> Vec {
  var sum = origin
  for i in raft { sum += pieces[i].node.at }
  sum.normalize() else heading(0.0)
}

fn next_passage(piece: Piece, drops: [Drop], is_at_rim: Bool, is_stalled: Bool) -> Passage {
  match piece.passage {
    :wading if drops.any(drop => turns_back(drop.body, piece)) => :adrift(0)
    :wading if is_at_rim and drops.any(drop => is_beneath(drop.body, piece)) => :wading
    _ if is_at_rim => :moored
    :adrift(ticks) if ticks < ticks_to_wade => :adrift(if is_stalled { ticks + 1 } else { ticks })
    else => :wading
  }
}

// A piece can't wade through a drop that's on the move, nor one that leaves it no room at the wall.
fn turns_back(drop: Body, piece: Piece) -> Bool {
  spot = piece.contact_with(drop) else return false
  room = bowl_radius - drop.center.length() - drop.reach
  drop.nodes[spot.edge].velocity.length() > calm_speed
    or room < 2.0 * piece.kind.radius - leaning_depth
}

fn is_beneath(drop: Body, piece: Piece) -> Bool {
  piece.contact_with(drop) is some(spot) and spot.gap < piece.kind.radius - leaning_depth
}

fn urge(edit piece: Piece, way: Vec, shortfall: F64) {
  match piece.passage {
    :adrift(ticks) if ticks >= ticks_to_drift =>
      piece.node.velocity += way * (drift_slope * tick_seconds)
    :wading => {
      piece.node.at += way * shortfall
      piece.node.velocity += way * max(headway - way.dot(piece.node.velocity), 0.0)
    }
    else => {}
  }
}
