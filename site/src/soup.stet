// Everything in the bowl. This knows nothing about the page.
import random { Rng }
import ./physics/body { Body }
import ./physics/measure { radius_of }
import ./physics/plane { bowl_radius, distance, scatter }
import ./rules/slick { Oil, Slick }

// A fresh bowl has this many drops of each size, which is 900 units in 48 drops.
const serving: List<(Int, Oil)> = [(1, 190), (1, 110), (2, 70), (4, 40), (8, 18), (12, 8), (20, 3)]

pub data Soup { slick: Slick = Slick(), rng: Rng }

pub fn Soup.clear(seed: Int) -> Soup { Soup { rng: random.new(seed) } }

pub fn Soup.served(seed: Int) -> Soup {
  var soup = Soup.clear(seed)
  for (count, oil) in serving {
    for _ in 0..count { soup.float_in_open_broth(oil) }
  }

  soup
}

fn Soup.float_in_open_broth(edit self, oil: Oil) {
  radius = radius_of(oil)
  loop {
    at = scatter(edit @rng, bowl_radius - radius - 25.0)
    if @slick.drops.all(drop => distance(drop.body.center, at) > drop.body.reach + radius + 8.0) {
      _ = @slick.pour(oil, Body.round(at, radius))
      return
    }
  }
}
