// What a player can do to the bowl. No oil moves until the next tick.
part of soup

// Sets the broth turning a little, as if the bowl had just been put down.
pub fn Soup.nudge(edit self) {
  for _ in 0..10 { @broth.swirl(swirl_spin) }
}

pub fn Soup.swirl(edit self) { @swirl_ticks_left = ticks_per_swirl }

pub fn Soup.dip(edit self, pointer: Int, tool: Tool, at: Vec) {
  claim if has_only_chopsticks(old self) and tool == :chopstick { has_only_chopsticks(self) }

  @add_hand(pointer, Hand(tool, at))
}

pub fn Soup.rest_chopstick(edit self, pointer: Int, at: Vec) {
  claim if has_only_chopsticks(old self) { has_only_chopsticks(self) }

  @add_hand(pointer, Hand.resting(at))
}

fn Soup.add_hand(edit self, pointer: Int, take hand: Hand) {
  towing.catch_drop(edit hand, @slick.drops)
  @hands[pointer] = hand
}

// Returns whether a resting chopstick has started to drag.
pub fn Soup.aim(edit self, pointer: Int, at: Vec) -> ignorable Bool {
  claim if has_only_chopsticks(old self) { has_only_chopsticks(self) }

  edit hand = @hands.get(pointer) else return false
  not hand.is_lifting and hand.aim_at(at)
}

pub fn Soup.lift(edit self, pointer: Int) {
  claim if has_only_chopsticks(old self) { has_only_chopsticks(self) }

  if edit @hands.get(pointer) is some(hand) { hand.is_lifting = true }
}
