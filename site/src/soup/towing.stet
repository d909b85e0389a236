// Oil clings to a chopstick, so the first drop that it touches follows it about.
import ../physics/body { Body }
import ../physics/measure { radius_of }
import ../physics/plane { Vec, distance, falloff, limited, tick_seconds }
import ../physics/ring { Node }
import ../rules/films { DropId, Pair }
import ../rules/slick { Drop, Slick }
import ./hand { Hand, Hold }
import ./slipping { add_slip }
import ./splash { Cause }

// The tip catches a drop from this far outside its edge.
const catching_gap = 7.0

// The drop is on a damped spring.
const stiffness = 90.0
const damping = 10.0
const strongest_pull = 3500.0

// How much harder the front of a drop is pulled than the rest, which draws it into a teardrop.
const lead = 1.3

const meniscus_reach = 22.0
const meniscus_pull = 380.0

// A drop that clings makes up any gap at this rate.
const closing_rate = 25.0

// Straying is 0 for a push that's head on and 1 for one that's sideways, so this is 37 degrees. A
// course that's much shorter than a tremor counts as holding still.
const most_straying = 0.2
const tremor = 10.0

pub fn catch_drop(edit hand: Hand, drops: [Drop]) {
  if hand.tool == :chopstick and hand.hold is none {
    hand.hold = nearest_hold(drops, hand.tip, catching_gap)
  }
}

// When the held drop is swallowed or parted, the chopstick holds on to what has become of it.
pub fn keep_hold(edit hand: Hand, slick: Slick, cause: Cause) {
  held = hand.hold?.drop else return
  heirs: List<DropId> = match cause {
    :joined(kept, lost) if lost == held => [kept]
    :parted(rest, piece) if rest == held => [rest, piece]
    else => return
  }

  hand.hold = nearest_hold(slick.drops.filter(drop => heirs.has(drop.id)), hand.tip, F64.infinity())
}

// A hold on the drop whose edge is nearest to the tip, if that's within the gap.
fn nearest_hold(drops: [Drop], tip: Vec, widest_gap: F64) -> Hold? {
  var hold: Hold? = none, least = widest_gap
  for drop in drops {
    if distance(tip, drop.body.center) > drop.body.reach + widest_gap { continue }
    gap = ring.nearest(drop.body.nodes, tip).gap
    if gap >= least { continue }
    least = gap
    hold = Hold {
      drop: drop.id,
      offset: limited(tip - drop.body.center, 0.7 * radius_of(drop.oil)),
    }
  }

  hold
}

// Pulls on the ring of the drop that a hand is holding, if there is one.
pub fn tow(hand: Hand, slick: Slick, edit rings: [List<Node>]) {
  hold = hand.hold else return
  at = slick.find(hold.drop) else panic("a hold passes on when its drop is swallowed")
  body = slick.drops[at].body
  lag = hand.tip - hold.offset - body.center
  pull = limited(lag * stiffness + (hand.velocity - body.velocity) * damping, strongest_pull)
  pull_by_front(edit rings[at], body, pull * tick_seconds)
  for i, other in slick.drops {
    gap = distance(other.body.center, body.center) - other.body.reach - body.reach
    if i == at or gap > meniscus_reach { continue }
    draw_close(edit rings[i], other.body, body, gap)
    if slick.films.loss(Pair(hold.drop, other.id)) > 0 {
      cling(hand.course, slick.drops, at, i, edit rings)
    }
  }
}

// The surface climbs the chopstick, so a drop that's beside the held one slides up against it.
// Without this, small drops would roll off each other before their film had drained.
fn draw_close(edit nodes: [Node], body: Body, held: Body, gap: F64) {
  strength = meniscus_pull * falloff(max(gap, 0.0), meniscus_reach)
  ring.kick(edit nodes, (held.center - body.center).normalize_or_zero() * (strength * tick_seconds))
}

// A drop that's being pushed head on keeps its place in front of the held one, so that it neither
// slides round nor flies on when the chopstick stops. One that's only brushed, or that the
// chopstick is backing away from, is let go.
fn cling(course: Vec, drops: [Drop], held: Int, other: Int, edit rings: [List<Node>]) {
  body = drops[other].body
  way = (body.center - drops[held].body.center).normalize_or_zero()
  straying = (course.length() - course.dot(way)) / (course.length() + tremor)
  gap = max(ring.nearest(drops[held].body.nodes, body.center).gap - body.reach, 0.0)
  slip = slipping.slip(rings, held, other)
  wanted = way * min(slip.dot(way), -gap * closing_rate)
  add_slip(drops, held, other, (wanted - slip) * falloff(straying, most_straying), edit rings)
}

fn pull_by_front(edit nodes: [Node], body: Body, kick: Vec) {
  front = body.center + kick.normalize_or_zero() * body.reach
  weights = nodes.map(node => lead * falloff(distance(node.at, front), body.reach))
  mean = weights.sum() / F64(nodes.size)
  for i, weight in weights { nodes[i].velocity += kick * (1.0 + weight - mean) }
}
