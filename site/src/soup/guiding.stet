// What an order's taps do to its drops. Two may glide together, and all the rest are kept apart.
// Drops are shifted and not thrown, so none is stretched, and none coasts on into another when a
// guidance is called off.
import ../physics/body { Body }
import ../physics/contact { cushion }
import ../physics/neighbors { Disc }
import ../physics/plane { Vec, limited, oil_range, origin, tick_seconds }
import ../physics/ring { Node }
import ../rules/films { Pair }
import ../rules/slick { Drop, Slick }
import ./slipping { add_slip, slip }

// Each of the two works up to this far in a tick, and slows down again to make up their gap at this
// rate.
const longest_step = 270.0 * tick_seconds
const ticks_to_top_speed = 12
const closing_rate = 9.0

// Within this gap, the two are drawn together at this speed.
const pressing_gap = 2.0 * cushion
const pressing_speed = 30.0

// Any other two drops are kept this far apart, which is too far for their film to drain.
const berth = cushion + 2.0

// A drop that's in the way starts to move aside when it's this near.
const warning_gap = 90.0

// Room that's made for one drop can crowd another, so it's made this many times over in a tick.
const rounds = 8

// A drop that has just joined quivers hard enough to swallow a small neighbor, for about this long.
pub const ticks_to_settle = 120

// Two drops that are pressed flat would join by themselves, unless they're kept apart this long.
pub const ticks_to_ease_apart = 30

pub type Guidance =
  // These two are carried to each other and pressed together, as they have been for `age` ticks.
  | glide(pair: Pair, age: Int)
  // No two drops may press together.
  | keep_apart

pub fn carry(guidance: Guidance, slick: Slick, edit rings: [List<Node>]) {
  var shifts = List.filled(slick.drops.size, origin)
  var meetings = meetings_among(slick.drops)
  if guidance is :glide(pair, age) {
    one = slick.find(pair.low) else panic("a glide ends when one of its drops is swallowed")
    other = slick.find(pair.high) else panic("a glide ends when one of its drops is swallowed")
    meetings.retain(meeting => (meeting.one, meeting.other) != (min(one, other), max(one, other)))
    gap = Meeting.of(slick.drops, one, other).gap
    if gap < pressing_gap { press(slick.drops, one, other, edit rings) }
    pace = min(F64(age + 1) / F64(ticks_to_top_speed), 1.0)
    step = (gap * closing_rate * tick_seconds).clamp(0.0, longest_step * pace)
    advance(slick.drops, one, other, step, edit shifts)
    advance(slick.drops, other, one, step, edit shifts)
  }

  for meeting in meetings { meeting.brake(slick.drops, edit rings) }
  for _ in 0..rounds {
    for meeting in meetings { meeting.make_room(edit shifts) }
    for at, drop in slick.drops { shifts[at] = within_wall(drop.body, shifts[at]) }
  }

  for at, shift in shifts {
    for edit node in rings[at] { node.at += shift }
  }
}

// Whatever the currents do, the two then close in head on, and can't roll off each other.
fn press(drops: [Drop], one: Int, other: Int, edit rings: [List<Node>]) {
  way = (drops[other].body.center - drops[one].body.center).normalize_or_zero()
  add_slip(drops, one, other, way * -pressing_speed - slip(rings, one, other), edit rings)
}

// Takes one drop a step toward its goal. It and any drop that's in its way each move aside.
fn advance(drops: [Drop], mover: Int, goal: Int, step: F64, edit shifts: [Vec]) {
  body = drops[mover].body
  journey = drops[goal].body.center - body.center
  way = journey.normalize_or_zero()
  shifts[mover] += way * step

  // Both of the pair face the same side, so that they agree how to pass a drop that's dead ahead.
  side = if mover < goal { way.perpendicular() } else { -way.perpendicular() }
  for at, drop in drops {
    apart = drop.body.center - body.center
    if at == mover or at == goal or not (0.0 < apart.dot(way) < journey.length()) { continue }
    clearance = body.reach + drop.body.reach + berth
    overlap = clearance - apart.dot(side).abs()
    nearness = 1.0 - (apart.length() - clearance) / warning_gap
    if overlap <= 0.0 or nearness <= 0.0 { continue }
    away = if apart.dot(side) < 0.0 { -side } else { side }
    aside = away * min(overlap / 2.0, step * nearness)
    shifts[at] += aside
    shifts[mover] -= aside
  }
}

// Where the edges of two drops come nearest. `way` points from the one to the other.
data Meeting { one: Int, other: Int, way: Vec, gap: F64 }

fn Meeting.of(drops: [Drop], one: Int, other: Int) -> Meeting {
  var meeting = Meeting { one, other, way: origin, gap: F64.infinity() }
  for (from, to, sign) in [(one, other, 1.0), (other, one, -1.0)] {
    for node in drops[to].body.nodes {
      spot = ring.nearest(drops[from].body.nodes, node.at)
      if spot.gap < meeting.gap { (meeting.way, meeting.gap) = (spot.normal * sign, spot.gap) }
    }
  }

  meeting
}

// The drops that are near enough to crowd each other in this tick.
fn meetings_among(drops: [Drop]) -> List<Meeting> {
  margin = berth / 2.0 + 2.0 * longest_step
  discs = drops.map(drop => Disc { center: drop.body.center, radius: drop.body.reach + margin })
  neighbors.overlapping(discs).map(((one, other)) => Meeting.of(drops, one, other))
}

// Two drops that were only held off would run into each other as soon as the glide was over.
fn Meeting.brake(self, drops: [Drop], edit rings: [List<Node>]) {
  closing = -slip(rings, @one, @other).dot(@way)
  if closing > 0.0 and @gap < pressing_gap {
    add_slip(drops, @one, @other, @way * closing, edit rings)
  }
}

fn Meeting.make_room(self, edit shifts: [Vec]) {
  lack = berth - @gap - (shifts[@other] - shifts[@one]).dot(@way)
  if lack <= 0.0 { return }
  shifts[@one] -= @way * (lack / 2.0)
  shifts[@other] += @way * (lack / 2.0)
}

// As much of a shift as neither makes a drop jump nor squashes it against the wall.
fn within_wall(body: Body, shift: Vec) -> Vec {
  var allowed = limited(shift, 2.0 * longest_step)
  for node in body.nodes { allowed = limited(node.at + allowed, oil_range) - node.at }

  allowed
}
