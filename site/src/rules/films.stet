// The rule that drops merge only once the film of broth between them has drained. A film drains a
// little at each tick when its drops are pressed together, and refills as fast when they aren't.

// Three quarters of a second, at 60 ticks a second.
pub const ticks_to_drain = 45

pub type DropId = Int

// Two drops, which make the same pair in either order.
pub data Pair { low: DropId, high: DropId } where low <= high

pub fn Pair.new(one: DropId, other: DropId) -> Pair {
  claim (result.low, result.high) == if one <= other { (one, other) } else { (other, one) }

  Pair { low: min(one, other), high: max(one, other) }
}

pub spec fn Pair.has(self, drop: DropId) -> Bool { drop == @low or drop == @high }

pub type Films {
  // How many ticks' worth of broth each film has lost. A full film isn't listed.
  losses: Map<Pair, Int>,
  // The pairs that were pressed together in each tick so far.
  history: ProofOnly<List<List<Pair>>>,
}
  claim every _, loss in @losses { 0 < loss <= ticks_to_drain }
  claim every pair, loss in @losses { loss <= @history.count(pressed => pressed.has(pair)) }

pub spec fn Films.ticks_pressed(self, pair: Pair) -> Int {
  @history.count(pressed => pressed.has(pair))
}

pub fn Films.new() -> Films {
  claim every pair: Pair { result.loss(pair) == 0 and result.ticks_pressed(pair) == 0 }

  Films { losses: Map(), history: proof_only([]) }
}

pub fn Films.loss(self, pair: Pair) -> Int { @losses.get(pair) else 0 }

pub fn Films.is_drained(self, pair: Pair) -> Bool {
  claim result == (@loss(pair) == 45)

  // However the ticks went, a film hasn't drained unless its own pair was pressed in 45 of them.
  claim if result { @ticks_pressed(pair) >= 45 }

  @loss(pair) == ticks_to_drain
}

pub spec fn Films.is_alone_drained(self, pair: Pair) -> Bool {
  @is_drained(pair) and every other: Pair { other == pair or not @is_drained(other) }
}

pub spec fn Films.are_full_around(self, drop: DropId) -> Bool {
  every pair: Pair { not pair.has(drop) or @loss(pair) == 0 }
}

// The films after one more tick, in which these pairs were pressed together.
pub fn Films.after_tick(self, pressed: [Pair]) -> Films {
  claim every pair in pressed { result.loss(pair) == min(@loss(pair) + 1, ticks_to_drain) }
  claim every pair: Pair {
    pressed.has(pair) or result.loss(pair) == max(@loss(pair) - 1, 0)
  }

  claim every pair: Pair {
    result.ticks_pressed(pair) == @ticks_pressed(pair) + Int(pressed.has(pair))
  }

  var losses = Map<Pair, Int>()
  for pair, loss in @losses {
    if loss > 1 { losses[pair] = loss - 1 }
  }

  for pair in pressed { losses[pair] = min(@loss(pair) + 1, ticks_to_drain) }
  Films { losses, history: proof_only(@history + [pressed]) }
}
