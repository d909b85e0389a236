// What a fresh bowl comes with.
import math { tau }
import ../physics/body { Body }
import ../physics/garnish { Kind, Piece }
import ../physics/measure { radius_of }
import ../physics/plane { Vec, bowl_radius, distance, scatter }
import ../physics/ring { Node }
import ../rules/slick { Oil }
import ./soup { Soup }

// How many drops there are of each size. They come to 900 units in 48 drops.
const drops: List<(Int, Oil)> = [(1, 190), (1, 110), (2, 70), (4, 40), (8, 18), (12, 8), (20, 3)]

const pinches: List<(Int, Kind)> = [
  (4, :scallion), (3, :scallion), (3, :scallion), (2, :scallion), (9, :sesame), (7, :sesame),
  (5, :sesame), (3, :sesame),
]

const pinch_radius = 36.0

pub fn fresh_bowl(seed: Int) -> Soup {
  var soup = Soup.clear(seed)
  for (count, oil) in drops {
    for _ in 0..count {
      at = open_broth(edit soup, radius_of(oil))
      _ = soup.slick.pour(oil, Body.round(at, radius_of(oil)))
    }
  }

  for (count, kind) in pinches {
    middle = open_broth(edit soup, pinch_radius / 2.0)
    for _ in 0..count {
      at = middle + scatter(edit soup.rng, pinch_radius)
      soup.add_piece(Piece { kind, node: Node { at }, angle: soup.rng.float() * tau })
    }
  }

  soup
}

// A random place with room for a disc. The oil covers under a fifth of the bowl, so one soon turns
// up.
fn open_broth(edit soup: Soup, radius: F64) -> Vec {
  loop {
    at = scatter(edit soup.rng, bowl_radius - radius - 25.0)
    if soup.slick.drops.all(
      drop => distance(drop.body.center, at) > drop.body.reach + radius + 8.0
    ) {
      return at
    }
  }
}
