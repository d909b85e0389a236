// What `Soup.tick` promises, in terms of the bowl before it and after it. Only claims use these, so
// they share no mistake with the code that they check.
import ../physics/garnish { Piece }
import ../rules/films { Films, Pair }
import ../rules/slick { has_both, has_drop, in_view, oil_in }
import ./crowding { Press }
import ./guiding { Guidance }
import ./hand { Hand, Tool }
import ./merging { has_only_joined }
import ./soup { Soup }

// No oil is ever lost, and only the Oil tool adds any. Without that, the count of moves runs on.
pub spec fn keeps_its_oil(before: Soup, after: Soup) -> Bool {
  after.slick.poured >= before.slick.poured
    and if not is_down(before.hands, :oil) {
      after.slick.poured == before.slick.poured
        and identical(after.slick.as_poured, before.slick.as_poured)
    }
}

// Unless oil is poured or two drops join, the area in view changes by a twentieth of the bowl's oil
// at most. A unit covers 100.
pub spec fn keeps_oil_in_view(before: Soup, after: Soup) -> Bool {
  change = in_view(after.slick.drops) - in_view(before.slick.drops)
  after.slick.poured > before.slick.poured
    or has_join(after.slick.films, after.presses)
    or 20 * change.abs() <= 100 * after.slick.poured
}

// Films drain a step at a time. No drop vanishes unless it's being pressed against another, and
// those two have been pressed together on at least 45 ticks.
pub spec fn joins_only_when_drained(before: Soup, after: Soup) -> Bool {
  have_stepped(before.slick.films, after.slick.films, after.presses)
    and every drop in before.slick.drops {
      has_drop(after.slick.drops, drop.id) or any press in after.presses {
        press.pair.has(drop.id) and after.slick.films.ticks_pressed(press.pair) >= 45
      }
    }
}

// Two drops whose film has drained don't both outlast the tick.
pub spec fn leaves_no_drained_pair(after: Soup) -> Bool {
  every pair: Pair {
    if after.slick.films.is_drained(pair) { not has_both(after.slick.drops, pair) }
  }
}

// If theirs is the only one, they make one drop with just their oil, in one move.
pub spec fn joins_a_lone_pair(before: Soup, after: Soup) -> Bool {
  every pair: Pair {
    if after.slick.films.is_alone_drained(pair) and can_only_join(before, after) {
      has_only_joined(before.slick, after.slick, pair)
    }
  }
}

// No move is made while drops are kept apart.
pub spec fn joins_nothing(before: Soup, after: Soup) -> Bool {
  if can_only_join(before, after) {
    after.slick.moves == before.slick.moves
      and oil_in(after.slick.drops) == oil_in(before.slick.drops)
  }
}

// Nothing can tear in this tick, and no oil is being poured.
spec fn can_only_join(before: Soup, after: Soup) -> Bool {
  not after.may_tear and not is_down(before.hands, :oil)
}

// It takes a knife, a spoon or a swirl to part a drop. Without one, nothing parts under a chopstick
// or during a glide, nor afterwards, nor in a new bowl.
pub spec fn must_stay_whole(soup: Soup, guidance: Guidance?) -> Bool {
  not is_parting_at_work(soup)
    and (is_down(soup.hands, :chopstick) or guidance is some(:glide(_, _)) or not soup.may_tear)
}

// In a bowl that only chopsticks have touched, the number of circles never rises.
pub spec fn stays_whole_under_chopsticks(before: Soup, after: Soup) -> Bool {
  if has_only_chopsticks(before) {
    has_only_chopsticks(after) and after.slick.drops.size <= before.slick.drops.size
  }
}

// No tool comes down by itself.
pub spec fn dips_no_tool(before: Soup, after: Soup) -> Bool {
  every _, hand in after.hands { is_down(before.hands, hand.tool) }
}

pub spec fn is_down(hands: Map<Int, Hand>, tool: Tool) -> Bool {
  any _, hand in hands { hand.tool == tool }
}

// In an order, all that the soup sees of the knife is its cuts.
pub spec fn is_parting_at_work(soup: Soup) -> Bool {
  is_down(soup.hands, :knife)
    or not soup.cuts.is_empty()
    or is_down(soup.hands, :spoon)
    or soup.swirl_ticks_left > 0
}

// This is true of a new bowl, and stays so for as long as only chopsticks touch it.
pub spec fn has_only_chopsticks(soup: Soup) -> Bool {
  not soup.may_tear
    and soup.cuts.is_empty()
    and soup.swirl_ticks_left == 0
    and every _, hand in soup.hands { hand.tool == :chopstick }
}

pub spec fn has_join(films: Films, presses: [Press]) -> Bool {
  any press in presses { films.is_drained(press.pair) }
}

// Every film moves on by just one step, and only drains if its pair is among the presses.
pub spec fn have_stepped(before: Films, after: Films, presses: [Press]) -> Bool {
  every pair: Pair {
    is_pressed = any press in presses { press.pair == pair }
    after.loss(pair) == (before.loss(pair) + if is_pressed { 1 } else { -1 }).clamp(0, 45)
      and after.ticks_pressed(pair) == before.ticks_pressed(pair) + Int(is_pressed)
  }
}

// No piece is lost or changes its kind, and a new one comes only from its own tool.
pub spec fn are_only_sprinkled(before: [Piece], after: [Piece], hands: Map<Int, Hand>) -> Bool {
  after.size >= before.size and every i, piece in after {
    if i < before.size {
      piece.kind == before[i].kind
    } else {
      is_down(hands, if piece.kind == :scallion { Tool.scallion } else { Tool.sesame })
    }
  }
}
