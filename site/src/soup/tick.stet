// One step of the soup's time.
part of soup

// Moves everything in the bowl on by a sixtieth of a second. The tools stir the broth, which
// carries the oil, and then drops join or part and the garnishes drift. Only an order gives
// guidance.
pub fn Soup.tick(edit self, guidance: Guidance? = none) {
  // What the bowl holds.
  claim promises.keeps_its_oil(old self, self)
  claim promises.keeps_oil_in_view(old self, self)
  claim promises.are_only_sprinkled(old @pieces, @pieces, old @hands)
  claim promises.dips_no_tool(old self, self)

  // When drops join.
  claim promises.joins_only_when_drained(old self, self)
  claim promises.leaves_no_drained_pair(self) and promises.joins_a_lone_pair(old self, self)
  claim if guidance is some(:keep_apart) { promises.joins_nothing(old self, self) }

  // When they part.
  claim if promises.must_stay_whole(old self, guidance) {
    Slick.divide never called and not @may_tear
  }

  claim guiding.carry never called or Slick.divide never called
  claim promises.stays_whole_under_chopsticks(old self, self)

  @age_splashes()
  @decide_tearing(guidance is some(:glide(_, _)))
  @move_hands()
  @move_broth()
  @move_oil(guidance)
  @merge_drops()
  @part_drops()
  @move_garnish()
  @hands.retain((_, hand) => not hand.is_done())
}
