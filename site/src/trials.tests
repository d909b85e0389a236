// Helpers for the tests that set up a bowl and let it run.
import ./physics/body { Body }
import ./physics/measure { radius_of }
import ./physics/plane { Vec }
import ./rules/slick { Oil }
import ./soup { Soup }

pub fn bowl_of(drops: [(Oil, Vec)]) -> Soup {
  var soup = Soup.clear(1)
  for (oil, at) in drops { expect soup.slick.pour(oil, Body.round(at, radius_of(oil))) }
  soup
}

pub fn run(edit soup: Soup, ticks: Int) {
  for _ in 0..ticks { soup.tick() }
}

pub fn amounts(soup: Soup) -> List<Int> { soup.slick.drops.map(drop => Int(drop.oil)).sorted() }
