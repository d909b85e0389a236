// The chopstick's taps in an order. One marks a circle, and a second sends the two gliding
// together. Each press is a Hand in the soup, which knows how long it has been down and whether it
// still rests. All that's kept of it here is what it would pick, if it turned out to be a tap.
import ../physics/plane { Vec }
import ../physics/ring
import ../rules/films { DropId, Pair }
import ../rules/slick { Drop, Oil }
import ../soup/guiding { Guidance, ticks_to_ease_apart, ticks_to_settle }
import ../soup/soup { Soup }
import ./separation { Separation }

// A tap only rests in the soup, and for under a third of a second.
const ticks_to_hold = 20

// A tap picks a circle from this far outside its edge. Edges are polygons, so gaps that differ by
// less than a hair are a tie.
const picking_gap = 30.0
const hair = 1.0

// Eight seconds.
const ticks_to_give_up = 480

// A circle as it was when it was tapped. Once it has parted or joined, no circle matches.
pub data Mark { id: DropId, oil: Oil }

pub fn Mark.is_on(self, drop: Drop) -> Bool { drop.id == @id and drop.oil == @oil }

pub fn Mark.is_among(self, drops: [Drop]) -> Bool { drops.any(drop => @is_on(drop)) }

// What was under a press as it came down, which is what the player saw. One that came down during a
// glide picks nothing.
type Pick = circle(Mark) | broth | nothing

pub type Tapping {
  pub readonly marks: List<Mark> = [],
  // One for each press that may yet be a tap, by the number of its pointer.
  picks: Map<Int, Pick> = Map(),
  ticks_gliding: Int = 0,
  separation: Separation = Separation(),
}
  // No more than two circles are marked, and none is paired with itself.
  claim @marks.size <= 2
  claim if @marks.size == 2 { @marks[0].id != @marks[1].id }
  // No pair is held for eight seconds.
  claim 0 <= @ticks_gliding < 8 * 60

pub fn Tapping.new() -> Tapping { Tapping {} }

pub fn Tapping.is_gliding(self) -> Bool { @marks.size == 2 }

pub fn Tapping.guidance(self) -> Guidance? {
  // Just the two marked circles glide.
  claim (result is some(:glide(_, _))) == (@marks.size == 2)
  claim if result is some(:glide(pair, _)) {
    every mark in @marks { pair.has(mark.id) }
  }

  if @is_gliding() {
    return :glide(Pair(@marks[0].id, @marks[1].id), @ticks_gliding)
  }

  if @separation.is_kept() { Guidance.keep_apart } else { none }
}

// A press on one of a gliding pair calls it off at once, since it would however it ended.
pub fn Tapping.press(edit self, pointer: Int, at: Vec, drops: [Drop]) {
  near = circle_near(at, drops)
  if @is_gliding() {
    @picks[pointer] = :nothing
    if near is some(mark) and @marks.has(mark) { @clear_marks() }
  } else {
    @picks[pointer] = if near is some(mark) { :circle(mark) } else { :broth }
  }
}

// A resting chopstick may draw a neighbor up against its circle. Those mustn't join, now or as it
// lifts.
pub fn Tapping.note_rest(edit self) {
  claim @guidance() is not none

  @separation.keep_for(ticks_to_ease_apart)
}

pub fn Tapping.start_drag(edit self, pointer: Int) {
  @cancel_tap(pointer)
  @separation.yield_to_drag()
}

pub fn Tapping.release(edit self, pointer: Int, drops: [Drop]) {
  pick = @picks.swap_remove(pointer) else return
  @note_rest()
  match pick {
    :circle(mark) if mark.is_among(drops) => @toggle(mark)
    :broth if not @is_gliding() => @clear_marks()
    else => {}
  }
}

fn Tapping.toggle(edit self, mark: Mark) {
  if @marks.any(marked => marked.id == mark.id) {
    @clear_marks()
  } else if not @is_gliding() {
    @marks.push(mark)
  }
}

// A press that isn't a tap after all clears the marks. A pair that it lets go is eased apart, even
// if it then drags.
pub fn Tapping.cancel_tap(edit self, pointer: Int) {
  if @picks.swap_remove(pointer) is none { return }
  if @is_gliding() { @separation.keep_firmly_for(ticks_to_ease_apart) }
  @clear_marks()
}

pub fn Tapping.clear_marks_and_picks(edit self) {
  @clear_marks()
  @picks = Map()
}

// Every glide ends here, whether or not its pair has joined.
fn Tapping.clear_marks(edit self) {
  if @is_gliding() { @separation.keep_for(ticks_to_settle) }
  @marks = []
  @ticks_gliding = 0
}

// Follows the soup's own tick.
pub fn Tapping.tick(edit self, soup: Soup) {
  claim @marks.is_empty() or identical(@marks, old @marks)
  claim every mark in @marks {
    any drop in soup.slick.drops { drop.id == mark.id and drop.oil == mark.oil }
  }

  @separation.tick()
  are_unchanged = @marks.all(mark => mark.is_among(soup.slick.drops))
  if not are_unchanged or @ticks_gliding + 1 == ticks_to_give_up {
    @clear_marks()
  } else if @is_gliding() {
    @ticks_gliding += 1
  }

  for pointer, hand in soup.hands {
    if hand.age >= ticks_to_hold { @cancel_tap(pointer) }
  }
}

// The circle that's under a point, or else the nearest within reach, and the smaller in a tie.
fn circle_near(at: Vec, drops: [Drop]) -> Mark? {
  gaps =
    drops.map(drop => (Mark { id: drop.id, oil: drop.oil }, ring.nearest(drop.body.nodes, at).gap))
  var least = picking_gap
  for (_, gap) in gaps { least = min(least, gap) }
  widest = if least <= 0.0 { 0.0 } else { min(least + hair, picking_gap) }
  gaps.filter(((_, gap)) => gap <= widest).map(((mark, _)) => mark).min_by(mark => mark.oil)
}
