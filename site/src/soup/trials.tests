// Helpers for the tests that set up a bowl and let it run.
import ../physics/body { Body }
import ../physics/garnish { Piece, gap }
import ../physics/measure { area_per_unit, radius_of }
import ../physics/patterns { spread_heading, steps_along }
import ../physics/plane { Vec, origin }
import ../physics/ring
import ../rules/slick { Oil }
import ./hand { Tool }
import ./soup { Soup }

pub fn bowl_of(drops: [(Oil, Vec)]) -> Soup {
  var soup = Soup.clear(1)
  for (oil, at) in drops { expect soup.slick.pour(oil, Body.round(at, radius_of(oil))) }
  soup
}

// One drop in the middle, and enough single units round it to leave room for this many more.
pub fn nearly_full_bowl(oil: Oil, room: Int) -> Soup {
  singles =
    List.filled_by(499 - room, i => (Oil(1), spread_heading(i) * (F64(i) * 200.0 + 52000.0).sqrt()))
  bowl_of([(oil, origin)] + singles)
}

pub fn run(edit soup: Soup, ticks: Int) {
  for _ in 0..ticks { soup.tick() }
}

pub fn amounts(soup: Soup) -> List<Int> { soup.slick.drops.map(drop => Int(drop.oil)).sorted() }

// How many units of oil there seem to be, going by the area that the drops cover.
pub fn oil_in_view(soup: Soup) -> F64 {
  soup.slick.drops.sum(drop => ring.area(drop.body.nodes)) / area_per_unit
}

// Draws a utensil along each line at once, and leaves them down. `pass_tick` lets each tick pass.
pub fn draw(
  edit soup: Soup,
  tool: Tool,
  lines: [(Vec, Vec)],
  ticks: Int,
  pass_tick: fn(edit Soup),
) {
  for finger, (from, _) in lines { soup.dip(finger, tool, from) }
  paths = lines.map(((from, to)) => steps_along(from, to, ticks))
  for tick in 0..ticks {
    for finger, path in paths { soup.aim(finger, path[tick]) }
    pass_tick(edit soup)
  }
}

// Draws one along a line, holds it at the end for `linger` ticks, and lifts it.
pub fn drag(edit soup: Soup, tool: Tool, from: Vec, to: Vec, ticks: Int = 20, linger: Int = 0) {
  draw(edit soup, tool, [(from, to)], ticks, (edit bowl) => bowl.tick())
  run(edit soup, linger)
  soup.lift(0)
  soup.tick()
}

// Lets a tick pass, in which no drop may part, even if it joins again at once.
pub fn tick_whole(edit soup: Soup) {
  count = soup.slick.drops.size
  soup.tick()
  expect soup.slick.drops.size <= count
  expect not soup.splashes.any(splash => splash.age == 0 and splash.cause is :parted(_, _))
}

pub fn run_whole(edit soup: Soup, ticks: Int) {
  for _ in 0..ticks { tick_whole(edit soup) }
}

// Draws a chopstick along each line at once, holds them for two seconds, and leaves them down. No
// drop may part meanwhile.
pub fn push(edit soup: Soup, lines: [(Vec, Vec)], ticks: Int) {
  draw(edit soup, :chopstick, lines, ticks, tick_whole)
  run_whole(edit soup, 120)
}

// The pieces that neither touch the wall nor are in a raft that does. This finds rafts in its own
// plain way, so that it doesn't share a mistake with the soup.
pub fn count_strays(pieces: [Piece]) -> Int {
  var reached = pieces.filter(piece => piece.gap_to_wall() < 3.0)
  var strays = pieces.filter(piece => not (piece.gap_to_wall() < 3.0))
  while reached.pop() is some(anchor) {
    reached.append(strays.filter(piece => are_rafted(piece, anchor)))
    strays.retain(piece => not are_rafted(piece, anchor))
  }

  strays.size
}

pub fn are_rafted(one: Piece, other: Piece) -> Bool {
  one.kind == other.kind and gap(one, other) < 3.0
}
