// The knife. Once it has passed through a drop, the drop pinches in along its path and comes apart.
import ../physics/chord { Chord, Line }
import ../physics/fission { Sharing }
import ../physics/plane { Vec, distance, tick_seconds }
import ../physics/ring { Node }
import ../rules/films { DropId }
import ../rules/slick { Drop, Slick, most_drops }
import ./hand { Hand }
import ./parting { has_only_parted }
import ./splash { Cause, Splash }

// A waist that's this thin snaps.
const thread = 5.0

pub type Cut {
  pub readonly drop: DropId,
  line: Line,
  // How the line divided the drop's area as the knife left it.
  fraction: F64,
  // How much of the edge is drawn in at each end.
  reach: F64,
  ticks_left: Int,
  // What each side has been promised, if the cut was aimed.
  pub readonly shares: (Int, Int)? = none,
}

// The cuts that a hand has finished with its last move. A drop that drifts across a knife that's
// held still is cut too, which is why entries are measured from the drop's center.
pub fn slice(edit hand: Hand, drops: [Drop]) -> List<Cut> {
  var cuts = List<Cut>()
  if hand.tool != :knife { return cuts }
  last_tip = hand.last_tip()
  for drop in drops {
    if drop.body.contains(hand.tip) {
      if not hand.entries.has(drop.id) { hand.entries[drop.id] = last_tip - drop.body.center }
      continue
    }

    start = hand.entries.swap_remove(drop.id).map(entry => drop.body.center + entry) else last_tip
    if cut_along(drop, start, hand.tip) is some(cut) { cuts.push(cut) }
  }

  cuts
}

// The scratch that a moving knife leaves on the surface.
pub fn wake(hand: Hand) -> Splash? {
  if hand.tool != :knife or hand.last_tip() == hand.tip { return none }
  Splash { cause: :sliced(hand.last_tip()), at: hand.tip, radius: 2.0 }
}

// A stroke only counts if it gets past the middle, so a knife that backs out again does nothing.
fn cut_along(drop: Drop, start: Vec, end: Vec) -> Cut? {
  line = Line { through: start.mix(end, 0.5), along: try (end - start).normalize() }
  half_stroke = distance(start, end) / 2.0
  if drop.oil < 2 or distance(line.through, drop.body.center) > half_stroke + drop.body.reach {
    return none
  }

  chord = try Chord.of(drop.body.nodes, line)
  if chord.middle().abs() > half_stroke { return none }
  Cut.across(drop, line)
}

fn Cut.across(drop: Drop, line: Line) -> Cut? {
  chord = try Chord.of(drop.body.nodes, line)
  Cut {
    drop: drop.id,
    line,
    fraction: chord.fraction(drop.body.nodes),
    reach: 6.0 + 0.1 * chord.length(),
    ticks_left: (5.0 + chord.length() / 10.0).to_int_clamped(5, 24),
  }
}

// A cut that will part a drop into exactly these shares.
pub fn Cut.aimed(drop: Drop, line: Line, shares: (Int, Int)) -> Cut? {
  Cut { ..try Cut.across(drop, line), shares }
}

// Moves the cuts on by one tick. Each line drifts with its drop. Two pinches in one drop would run
// into each other, so a later cut waits its turn.
pub fn advance(edit cuts: List<Cut>, slick: Slick, edit rings: [List<Node>]) {
  // A drop with no room to part mustn't be pinched, or its sides would cross and lose it a lobe.
  cuts.truncate(most_drops - slick.drops.size)

  var busy = Set<DropId>()
  for edit cut in cuts {
    at = slick.find(cut.drop) else continue
    if not busy.has(cut.drop) { cut.pinch(edit rings[at]) }
    busy.add(cut.drop)
    cut.line.through += slick.drops[at].body.velocity * tick_seconds
  }
}

fn Cut.pinch(edit self, edit nodes: [Node]) {
  @ticks_left -= 1
  chord = Chord.of(nodes, @line) else return

  // The waist is timed to close just after it snaps, so that its two sides never run into each
  // other.
  chord.pinch(edit nodes, @reach, F64(@ticks_left + 2) * tick_seconds)
  chord.dam(edit nodes, @fraction)
  if chord.length() < thread { @ticks_left = 0 }
}

pub fn Cut.is_due(self, slick: Slick) -> Bool { @ticks_left <= 0 or @target(slick) is none }

// Where the drop is. One that has swallowed another is no longer the drop that was aimed at.
fn Cut.target(self, slick: Slick) -> Int? {
  at = try slick.find(@drop)
  if @shares is some((one, other)) and one + other != slick.drops[at].oil { return none }
  at
}

// It's none if the drop has been swallowed meanwhile, or has slipped off the line.
pub fn Cut.finish(self, edit slick: Slick) -> Splash? {
  claim has_only_parted(old slick, slick)

  // An aimed cut leaves exactly its two shares, or else nothing happens.
  claim if result is none { identical(slick, old slick) }
  claim if result is not none and @shares is some((one, other)) {
    slick.drops[slick.drops.size - 1].oil == min(one, other)
      and any drop in slick.drops { drop.id == @drop and drop.oil == max(one, other) }
  }

  at = try @target(slick)
  nodes = slick.drops[at].body.nodes
  chord = try Chord.of(nodes, @line)
  sharing = if @shares is some((one, other)) {
    Sharing.exactly(one, other)
  } else {
    Sharing.by_area(slick.drops[at].oil)
  }

  parting.divide(edit slick, at, try chord.part(nodes, sharing))
}

// An aimed cut has made a promise, so if it couldn't finish, it starts again. Its line moves across
// to wherever it now shares the drop out best.
pub fn Cut.retried(self, slick: Slick) -> Cut? {
  shares = try @shares
  drop = slick.drops[try @target(slick)]
  across = @line.along.perpendicular() * (drop.body.reach / 32.0)
  lines =
    List.filled_by(63, i => Line { ..@line, through: drop.body.center + across * F64(i - 31) })
  var best: Cut? = none, least_error = F64.infinity()
  for cut in lines.filter_map(line => Cut.aimed(drop, line, shares)) {
    error = (cut.fraction * F64(drop.oil) - F64(shares.0)).abs()
    if error < least_error { (best, least_error) = (cut, error) }
  }

  best
}

// When a drop parts with other cuts still under way, they start again on whichever pieces they
// cross.
pub fn pass_on(edit cuts: List<Cut>, slick: Slick, cause: Cause) {
  :parted(rest, piece) = cause else return
  lines = cuts.filter(cut => cut.drop == rest).map(cut => cut.line)
  cuts.retain(cut => cut.drop != rest)
  for drop in slick.drops {
    if drop.id == rest or drop.id == piece {
      cuts.append(lines.filter_map(line => Cut.across(drop, line)))
    }
  }
}
