// All the oil in the bowl. Only this file can add, join or divide drops, so its claims hold
// whatever the physics and the page do.
import ../physics/body { Body }
import ./films { DropId, Films, Pair }
import ./moves { Join, leads_to, no_move, one_more_move }

// With more oil than this, the drops would have no room to move.
pub const capacity = 2400

// With more drops than this, the page couldn't keep up.
pub const most_drops = 500

// For each unit in the bowl, the area in view may change by this much in a tick. That's a 25th,
// which leaves some of README.md's twentieth for the rounding of each drop's area.
const leeway_per_unit = 4

// Oil is measured in whole units.
pub type Oil = Int where 1 <= it <= capacity

pub data Drop { id: DropId, oil: Oil, body: Body }

pub spec fn has_drop(drops: [Drop], id: DropId) -> Bool {
  any drop in drops { drop.id == id }
}

pub spec fn has_both(drops: [Drop], pair: Pair) -> Bool {
  has_drop(drops, pair.low) and has_drop(drops, pair.high)
}

pub spec fn keeps_every_drop(before: [Drop], after: [Drop]) -> Bool {
  after.size >= before.size and every i, drop in before { after[i].id == drop.id }
}

// The area that the drops cover, of which a unit of oil calls for 100.
pub spec fn in_view(drops: [Drop]) -> Int { drops.sum(drop => drop.body.area) }

pub spec fn oil_in(drops: [Drop]) -> [Int] { drops.map(drop => Int(drop.oil)) }

pub type Slick {
  pub readonly drops: List<Drop>,
  pub readonly films: Films,
  pub readonly poured: Int,
  // The area that new shapes have added in this tick, less what they've taken away.
  pub readonly swelling: Int,
  // How many joins and partings there have been since oil was last poured.
  pub readonly moves: Int,
  // The oil that was in each drop then.
  pub readonly as_poured: ProofOnly<List<Int>>,
  next_id: DropId,
}
  // Every unit that was ever poured is in some drop.
  claim @drops.sum(drop => drop.oil) == @poured
  // The limits are written out as README.md gives them, so that a slip in a constant is caught.
  claim 0 <= @poured <= 2400 and @drops.size <= 500
  claim @swelling.abs() <= @poured * leeway_per_unit
  // No join or parting goes uncounted.
  claim leads_to(@as_poured, oil_in(@drops), @moves)
  // No two drops share an id, so none can be taken for another that has been pressed.
  claim every drop in @drops { drop.id < @next_id }
  claim every later in 0..@drops.size {
    every earlier in 0..later { @drops[earlier].id != @drops[later].id }
  }
  // No film starts to drain before both of its drops have been made.
  claim every pair: Pair {
    if @films.loss(pair) > 0 { pair.low < @next_id and pair.high < @next_id }
  }

pub fn Slick.new() -> Slick {
  claim result.poured == 0
  claim every pair: Pair {
    result.films.loss(pair) == 0 and result.films.ticks_pressed(pair) == 0
  }

  proof no_move([])
  Slick {
    drops: [],
    films: Films(),
    poured: 0,
    swelling: 0,
    moves: 0,
    as_poured: proof_only([]),
    next_id: 0,
  }
}

// Where a drop is in `drops`.
pub fn Slick.find(self, id: DropId) -> Int? {
  claim (result is none) == not has_drop(@drops, id)
  claim if result is some(at) { 0 <= at < @drops.size and @drops[at].id == id }

  @drops.find_where(drop => drop.id == id)
}

// The oil in each drop.
pub fn Slick.amounts(self) -> List<Int> {
  claim result == oil_in(@drops)

  @drops.map(drop => Int(drop.oil))
}

// The oil in the largest drop, or 0 if there are none.
pub fn Slick.largest(self) -> Int {
  claim every drop in @drops { drop.oil <= result }
  claim if @drops.is_empty() {
    result == 0
  } else {
    any drop in @drops { drop.oil == result }
  }

  @drops.map(drop => Int(drop.oil)).max() else 0
}

// Adds a drop, unless the bowl has no room for it.
pub fn Slick.pour(edit self, oil: Oil, take body: Body) -> Bool {
  claim result == (old @poured + oil <= 2400 and old @drops.size < 500)
  claim if result { @poured == old @poured + oil } else { identical(self, old self) }
  claim if result { @films.are_full_around(@drops[@drops.size - 1].id) }
  claim if result {
    identical(@drops, old @drops + [Drop { id: old @next_id, oil, body }])
  }

  claim identical(@films, old @films)

  if @poured + oil > capacity or @drops.size >= most_drops { return false }
  @drops.push(Drop { id: @next_id, oil, body })
  @next_id += 1
  @poured += oil
  @moves = 0
  @as_poured = proof_only(oil_in(@drops))
  proof no_move(oil_in(@drops))
  true
}

// Pours more oil into a drop that's already there.
pub fn Slick.top_up(edit self, at: Int, oil: Oil) {
  require 0 <= at < @drops.size and @poured + oil <= capacity
  claim @poured == old @poured + oil and @drops[at].oil == old @drops[at].oil + oil
  claim @drops.size == old @drops.size and identical(@films, old @films)
  claim @drops[at].id == old @drops[at].id and identical(@drops[at].body, old @drops[at].body)
  claim every i, drop in old @drops { i == at or identical(@drops[i], drop) }

  @drops[at].oil += oil
  @poured += oil
  @moves = 0
  @as_poured = proof_only(oil_in(@drops))
  proof no_move(oil_in(@drops))
}

// Whether a drop may come to cover this area. All the drops share one leeway in each tick.
pub fn Slick.may_cover(self, at: Int, area: Int) -> Bool {
  require 0 <= at < @drops.size

  (@swelling + area - @drops[at].body.area).abs() <= @poured * leeway_per_unit
}

pub fn Slick.reshape(edit self, at: Int, take body: Body) {
  require 0 <= at < @drops.size
  proved require @may_cover(at, body.area)
  claim in_view(@drops) - @swelling == old (in_view(@drops) - @swelling)
  claim @drops.size == old @drops.size and identical(@films, old @films)
  claim every i, drop in old @drops { @drops[i].id == drop.id and @drops[i].oil == drop.oil }
  claim every i, drop in old @drops {
    identical(@drops[i].body, if i == at { body } else { drop.body })
  }

  claim @poured == old @poured

  @swelling += body.area - @drops[at].body.area
  @drops[at].body = body
}

// Begins a tick in which these pairs are pressed together. Their films drain, as they can nowhere
// else, and the rest refill. The swelling goes back to 0, since each tick has its own leeway.
pub fn Slick.begin_tick(edit self, pressed: [Pair]) {
  proved require every pair in pressed { has_both(@drops, pair) }
  claim identical(self, Slick { ..old self, films: (old @films).after_tick(pressed), swelling: 0 })

  @films = @films.after_tick(pressed)
  @swelling = 0
}

// Pours the drop at `lost` into the one at `kept`, if the film between them has drained.
pub fn Slick.join(edit self, kept: Int, lost: Int, take body: Body) -> Bool {
  require 0 <= kept < @drops.size and 0 <= lost < @drops.size and kept != lost
  spec keeper = old @drops[kept]
  spec loser = old @drops[lost]
  claim result == old @films.is_drained(Pair(keeper.id, loser.id))
  claim if not result { identical(self, old self) }
  claim if result { @drops.size == old @drops.size - 1 }
  claim if result {
    joined = @drops[place_without(kept, lost)]
    joined.id == keeper.id and joined.oil == keeper.oil + loser.oil and identical(joined.body, body)
  }

  claim if result {
    every i, drop in old @drops {
      i == kept or i == lost or identical(@drops[place_without(i, lost)], drop)
    }
  }

  claim @poured == old @poured and identical(@films, old @films)

  if not @films.is_drained(Pair(@drops[kept].id, @drops[lost].id)) { return false }
  gone = @drops.remove(lost)
  edit joined = @drops[if kept < lost { kept } else { kept - 1 }]
  joined.oil += gone.oil
  joined.body = body
  spec before = oil_in(old @drops)
  spec bystanders = before.without(lost).without(place_without(kept, lost))
  prove oil_in(@drops)
    == before.without(lost).with_item_at(place_without(kept, lost), keeper.oil + loser.oil)
  proof one_more_move(@as_poured, before, oil_in(@drops), @moves, Join {
    one: keeper.oil,
    other: loser.oil,
    bystanders,
  })

  @moves += 1
  true
}

// Where the drop that was at `at` is, once the one at `lost` has been taken out of the list.
spec fn place_without(at: Int, lost: Int) -> Int {
  if at < lost { at } else { at - 1 }
}

// Moves `share` units out of a drop and into a new one, which comes last in `drops`.
pub fn Slick.divide(edit self, at: Int, share: Oil, take rest: Body, take piece: Body) {
  require 0 <= at < @drops.size and share < @drops[at].oil
  proved require @drops.size < most_drops and @may_cover(at, rest.area + piece.area)
  claim in_view(@drops) - @swelling == old (in_view(@drops) - @swelling)
  claim @drops.size == old @drops.size + 1
  claim @drops[at].oil == old @drops[at].oil - share and @drops[@drops.size - 1].oil == share
  claim @drops[at].id == old @drops[at].id
  claim identical(@drops[at].body, rest) and identical(@drops[@drops.size - 1].body, piece)
  claim @films.are_full_around(@drops[@drops.size - 1].id)
  claim every i, drop in old @drops { i == at or identical(@drops[i], drop) }
  claim @poured == old @poured and identical(@films, old @films)

  @swelling += rest.area + piece.area - @drops[at].body.area
  @drops[at].oil -= share
  @drops[at].body = rest
  @drops.push(Drop { id: @next_id, oil: share, body: piece })
  @next_id += 1
  spec before = oil_in(old @drops)
  prove oil_in(@drops) == before.with_item_at(at, before[at] - share) + [Int(share)]
  proof one_more_move(@as_poured, before, oil_in(@drops), @moves, Join {
    one: before[at] - share,
    other: share,
    bystanders: before.without(at),
  })

  @moves += 1
}
