// What `Attempt.tick` promises, in terms of the attempt before it and after it. Only claims use
// these.
part of attempt

import ../soup/guiding { Guidance }
import ../soup/promises { is_down }

// It's served as soon as a tick ends with exactly the wanted circles, and the count is then final.
spec fn serves_just_when_filled(before: Attempt, after: Attempt) -> Bool {
  if before.served_in is none {
    (after.served_in is not none)
      == is_permutation(oil_in(after.soup.slick.drops), after.order.wants)
  } else {
    after.served_in == before.served_in
  }
}

// A tapped pair that joins by itself leaves just the oil that was tapped, for one move.
spec fn joins_just_what_was_tapped(before: Attempt, after: Attempt) -> Bool {
  if before.tapping.marks.size == 2 {
    one = before.tapping.marks[0]
    other = before.tapping.marks[1]
    if after.soup.slick.films.is_alone_drained(Pair(one.id, other.id)) and not after.soup.may_tear {
      after.soup.slick.drops.size == before.soup.slick.drops.size - 1
        and (before.served_in is not none or after.moves() == before.moves() + 1)
        and after.tapping.marks.is_empty()
        and any drop in after.soup.slick.drops {
          (drop.id == one.id or drop.id == other.id) and drop.oil == one.oil + other.oil
        }
    }
  }
}

// Chopsticks that only rest cost no move, unless a tapped pair, a cut or a swirl is at work.
spec fn charges_nothing_for_resting(before: Attempt, after: Attempt) -> Bool {
  if is_only_rested_in(before.soup) and before.tapping.marks.size < 2 {
    after.moves() == before.moves()
      and oil_in(after.soup.slick.drops) == oil_in(before.soup.slick.drops)
  }
}

spec fn is_only_rested_in(soup: Soup) -> Bool {
  is_down(soup.hands, :chopstick)
    and soup.cuts.is_empty()
    and soup.swirl_ticks_left == 0
    and every _, hand in soup.hands { hand.tool == :chopstick and hand.rests_at is not none }
}

// The bowl moves by `Soup.tick` alone, so it keeps the rules for joins and for oil in view.
spec fn moves_as_any_bowl_does(before: Attempt, after: Attempt) -> Bool {
  is_resting = before.soup.is_rested_in() and not before.tapping.is_gliding()
  guidance = if is_resting { some(Guidance.keep_apart) } else { before.tapping.guidance() }
  identical(after.soup, one_tick_later(before.soup, guidance))
}

fn one_tick_later(take soup: Soup, guidance: Guidance?) -> Soup {
  soup.tick(guidance: guidance)
  soup
}
