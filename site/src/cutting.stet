// The knife. Once it has passed through a drop, the drop pinches in along its path and comes apart.
import ./hand { Hand }
import ./parting
import ./physics/chord { Chord, Line }
import ./physics/plane { Vec, distance, tick_seconds }
import ./physics/ring { Node }
import ./rules/films { DropId }
import ./rules/slick { Drop, Slick }
import ./splash { Cause, Splash }

// A waist that's this thin snaps.
const thread = 5.0

pub type Cut {
  pub readonly drop: DropId,
  line: Line,
  // How the line divided the drop's area as the knife left it.
  fraction: F64,
  // How much of the edge is drawn in at each end.
  reach: F64,
  ticks_left: Int,
}

// The cuts that a hand has finished with its last move. A drop that drifts across a knife that's
// held still is cut too, which is why entries are measured from the drop's center.
pub fn slice(edit hand: Hand, drops: [Drop]) -> List<Cut> {
  var cuts = List<Cut>()
  if hand.tool != :knife { return cuts }
  last_tip = hand.last_tip()
  for drop in drops {
    if drop.body.contains(hand.tip) {
      if not hand.entries.has(drop.id) { hand.entries[drop.id] = last_tip - drop.body.center }
      continue
    }

    start = hand.entries.swap_remove(drop.id).map(entry => drop.body.center + entry) else last_tip
    if cut_along(drop, start, hand.tip) is some(cut) { cuts.push(cut) }
  }

  cuts
}

// The scratch that a moving knife leaves on the surface.
pub fn wake(hand: Hand) -> Splash? {
  if hand.tool != :knife or hand.last_tip() == hand.tip { return none }
  Splash { cause: :sliced(hand.last_tip()), at: hand.tip, radius: 2.0 }
}

// A stroke only counts if it gets past the middle, so a knife that backs out again does nothing.
fn cut_along(drop: Drop, start: Vec, end: Vec) -> Cut? {
  line = Line { through: start.mix(end, 0.5), along: try (end - start).normalize() }
  half_stroke = distance(start, end) / 2.0
  if drop.oil < 2 or distance(line.through, drop.body.center) > half_stroke + drop.body.reach {
    return none
  }

  chord = try Chord.of(drop.body.nodes, line)
  if chord.middle().abs() > half_stroke { return none }
  Cut {
    drop: drop.id,
    line,
    fraction: chord.fraction(drop.body.nodes),
    reach: 6.0 + 0.1 * chord.length(),
    ticks_left: (5.0 + chord.length() / 10.0).to_int_clamped(5, 24),
  }
}

// Squeezes the drop's ring for one tick. The line drifts with the drop.
pub fn Cut.pinch(edit self, slick: Slick, edit rings: [List<Node>]) {
  @ticks_left -= 1
  at = slick.find(@drop) else return
  chord = Chord.of(rings[at], @line) else return

  // The waist is timed to close just after it snaps, so that its two sides never run into each
  // other.
  chord.pinch(edit rings[at], @reach, F64(@ticks_left + 2) * tick_seconds)
  chord.dam(edit rings[at], @fraction)
  @line.through += slick.drops[at].body.velocity * tick_seconds
}

pub fn Cut.is_due(self, slick: Slick) -> Bool {
  at = slick.find(@drop) else return true
  chord = Chord.of(slick.drops[at].body.nodes, @line) else return true
  @ticks_left <= 0 or chord.length() < thread
}

// It's none if the drop has been swallowed meanwhile, or has slipped off the line.
pub fn Cut.finish(self, edit slick: Slick) -> Splash? {
  at = try slick.find(@drop)
  nodes = slick.drops[at].body.nodes
  chord = try Chord.of(nodes, @line)
  halves = try chord.part(nodes, slick.drops[at].oil)
  parting.divide(edit slick, at, halves)
}

// When a drop parts with other cuts still under way, they go on in both of its pieces.
pub fn pass_on(edit cuts: List<Cut>, cause: Cause) {
  :parted(rest, piece) = cause else return
  cuts.append(cuts.filter(cut => cut.drop == rest).map(cut => Cut { ..cut, drop: piece }))
}
