// Helpers for the tests that set up a bowl and let it run.
import ../physics/body { Body }
import ../physics/garnish { Piece, gap }
import ../physics/measure { area_per_unit, radius_of }
import ../physics/plane { Vec, heading, origin }
import ../physics/ring
import ../rules/slick { Oil }
import ./hand { Tool }
import ./soup { Soup }

pub fn bowl_of(drops: [(Oil, Vec)]) -> Soup {
  var soup = Soup.clear(1)
  for (oil, at) in drops { expect soup.slick.pour(oil, Body.round(at, radius_of(oil))) }
  soup
}

// One drop in the middle, and enough single units round it to leave room for this many more.
pub fn nearly_full_bowl(oil: Oil, room: Int) -> Soup {
  singles = List.filled_by(
    499 - room,
    i => (Oil(1), heading(F64(i) * 2.39996) * (F64(i) * 200.0 + 52000.0).sqrt()),
  )
  bowl_of([(oil, origin)] + singles)
}

pub fn run(edit soup: Soup, ticks: Int) {
  for _ in 0..ticks { soup.tick() }
}

pub fn amounts(soup: Soup) -> List<Int> { soup.slick.drops.map(drop => Int(drop.oil)).sorted() }

// How many units of oil there seem to be, going by the area that the drops cover.
pub fn oil_in_view(soup: Soup) -> F64 {
  soup.slick.drops.sum(drop => ring.area(drop.body.nodes)) / area_per_unit
}

// Draws a utensil along a line, holds it at the end for `linger` ticks, and lifts it.
pub fn drag(edit soup: Soup, tool: Tool, from: Vec, to: Vec, ticks: Int = 20, linger: Int = 0) {
  soup.dip(0, tool, from)
  for tick in 1..=ticks {
    soup.aim(0, from.mix(to, F64(tick) / F64(ticks)))
    soup.tick()
  }

  run(edit soup, linger)
  soup.lift(0)
  soup.tick()
}

// Lets ticks pass, in which no drop may part, even if it joins again at once.
pub fn run_whole(edit soup: Soup, ticks: Int) {
  for _ in 0..ticks {
    count = soup.slick.drops.size
    soup.tick()
    expect soup.slick.drops.size <= count
    expect not soup.splashes.any(splash => splash.age == 0 and splash.cause is :parted(_, _))
  }
}

// Draws a chopstick along each line at once, holds them for two seconds, and leaves them down. No
// drop may part meanwhile.
pub fn push(edit soup: Soup, lines: [(Vec, Vec)], ticks: Int) {
  for finger, (from, _) in lines { soup.dip(finger, :chopstick, from) }
  for tick in 1..=ticks {
    for finger, (from, to) in lines { soup.aim(finger, from.mix(to, F64(tick) / F64(ticks))) }
    run_whole(edit soup, 1)
  }

  run_whole(edit soup, 120)
}

// The pieces that neither touch the wall nor are in a raft that does. This finds rafts in its own
// plain way, so that it doesn't share a mistake with the soup.
pub fn count_strays(pieces: [Piece]) -> Int {
  var reached = pieces.filter(piece => piece.gap_to_wall() < 3.0)
  var strays = pieces.filter(piece => not (piece.gap_to_wall() < 3.0))
  while reached.pop() is some(anchor) {
    reached.append(strays.filter(piece => are_rafted(piece, anchor)))
    strays.retain(piece => not are_rafted(piece, anchor))
  }

  strays.size
}

pub fn are_rafted(one: Piece, other: Piece) -> Bool {
  one.kind == other.kind and gap(one, other) < 3.0
}
