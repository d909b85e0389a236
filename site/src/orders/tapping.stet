// The chopstick's taps in an order. One marks a circle, and a second sends the two gliding
// together. The chopstick is in the soup all the while, since any press may turn out to be a drag.
// Until one does, the circles are kept apart.
import ../physics/plane { Vec }
import ../physics/ring
import ../rules/films { DropId, Pair }
import ../rules/slick { Drop, Oil }
import ../soup/guiding { Guidance, ticks_to_let_go, ticks_to_settle }

// A tap only rests in the soup, and for under a third of a second.
const ticks_to_hold = 20

// A tap picks a circle from this far outside its edge. Edges are polygons, so gaps that differ by
// less than a hair are a tie.
const picking_gap = 30.0
const hair = 1.0

// Eight seconds.
const ticks_to_give_up = 480

// A circle as it was when it was tapped. Once it has parted or joined, no circle matches.
pub data Mark { id: DropId, oil: Oil }

pub fn Mark.is_on(self, drop: Drop) -> Bool { drop.id == @id and drop.oil == @oil }

pub fn Mark.is_among(self, drops: [Drop]) -> Bool { drops.any(drop => @is_on(drop)) }

// A press that may yet be a tap. It goes by what was there as it came down, which is what the
// player saw. One that came down during a glide is spent, and marks nothing.
data Tap { pick: Mark?, is_spent: Bool, age: Int = 0 }

pub type Tapping {
  pub readonly marks: List<Mark> = [],
  // Each is known by the number of its pointer.
  taps: Map<Int, Tap> = Map(),
  ticks_gliding: Int = 0,
  settling_ticks_left: Int = 0,
  // A pair that a press has let go is eased apart for this long, even if that press drags.
  easing_ticks_left: Int = 0,
}
  // No more than two circles are marked, and none is paired with itself.
  claim @marks.size <= 2
  claim if @marks.size == 2 { @marks[0].id != @marks[1].id }
  // No pair is held for eight seconds.
  claim 0 <= @ticks_gliding < 8 * 60

pub fn Tapping.new() -> Tapping { Tapping {} }

pub fn Tapping.is_gliding(self) -> Bool { @marks.size == 2 }

pub fn Tapping.guidance(self, is_rested_in: Bool) -> Guidance? {
  // Just the two marked circles glide.
  claim (result is some(:glide(_, _))) == (@marks.size == 2)
  claim if result is some(:glide(pair, _)) {
    every mark in @marks { pair.has(mark.id) }
  }

  claim if is_rested_in { result is not none }

  if @is_gliding() {
    return :glide(Pair(@marks[0].id, @marks[1].id), @ticks_gliding)
  }

  is_settling = is_rested_in or @settling_ticks_left > 0 or @easing_ticks_left > 0
  if is_settling { Guidance.keep_apart } else { none }
}

// A press on one of a gliding pair calls it off at once, since it would however it ended.
pub fn Tapping.press(edit self, pointer: Int, at: Vec, drops: [Drop]) {
  pick = circle_near(at, drops)
  @taps[pointer] = Tap { pick, is_spent: @is_gliding() }
  if @is_gliding() and pick is some(mark) and @marks.has(mark) { @unmark() }
}

// A drag may be pressing two circles together, so they aren't kept apart any longer.
pub fn Tapping.start_drag(edit self, pointer: Int) {
  @rule_out(pointer)
  @settling_ticks_left = 0
}

pub fn Tapping.release(edit self, pointer: Int, drops: [Drop]) {
  tap = @taps.swap_remove(pointer) else return
  @let_go()
  if tap.is_spent { return }
  if tap.pick is some(mark) {
    if not mark.is_among(drops) { return }
    if @marks.any(marked => marked.id == mark.id) {
      @unmark()
    } else if not @is_gliding() {
      @marks.push(mark)
    }
  } else if not @is_gliding() {
    @unmark()
  }
}

// This pointer's press isn't a tap after all.
pub fn Tapping.rule_out(edit self, pointer: Int) {
  if @taps.swap_remove(pointer) is none { return }
  if @is_gliding() { @easing_ticks_left = ticks_to_let_go }
  @unmark()
}

// A press that's still down then marks nothing either.
pub fn Tapping.clear(edit self) {
  @unmark()
  @taps = Map()
}

// `drops` are as the soup's tick has left them.
pub fn Tapping.tick(edit self, drops: [Drop], was_rested_in: Bool) {
  claim @marks.is_empty() or identical(@marks, old @marks)
  claim every mark in @marks {
    any drop in drops { drop.id == mark.id and drop.oil == mark.oil }
  }

  if was_rested_in { @let_go() }
  if @settling_ticks_left > 0 { @settling_ticks_left -= 1 }
  if @easing_ticks_left > 0 { @easing_ticks_left -= 1 }
  if not @marks.all(mark => mark.is_among(drops)) or @ticks_gliding + 1 == ticks_to_give_up {
    @unmark()
  } else if @is_gliding() {
    @ticks_gliding += 1
  }

  for _, edit tap in @taps { tap.age += 1 }
  for pointer, tap in copy @taps {
    if tap.age >= ticks_to_hold { @rule_out(pointer) }
  }
}

// The chopstick may have drawn a neighbor up against its circle, and those mustn't join as it
// lifts.
fn Tapping.let_go(edit self) {
  @settling_ticks_left = max(@settling_ticks_left, ticks_to_let_go)
}

fn Tapping.unmark(edit self) {
  if @is_gliding() { @settling_ticks_left = ticks_to_settle }
  @marks = []
  @ticks_gliding = 0
}

// The circle that's under a point, or else the nearest within reach, and the smaller in a tie.
fn circle_near(at: Vec, drops: [Drop]) -> Mark? {
  gaps =
    drops.map(drop => (Mark { id: drop.id, oil: drop.oil }, ring.nearest(drop.body.nodes, at).gap))
  var least = picking_gap
  for (_, gap) in gaps { least = min(least, gap) }
  widest = if least <= 0.0 { 0.0 } else { min(least + hair, picking_gap) }
  gaps.filter(((_, gap)) => gap <= widest).map(((mark, _)) => mark).min_by(mark => mark.oil)
}
