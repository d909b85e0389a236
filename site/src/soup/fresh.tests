test "a fresh bowl has 900 units of oil in 48 drops, and some of each garnish" (seed: u16) {
  soup = fresh_bowl(seed)
  expect soup.slick.poured == 900 and soup.slick.drops.size == 48
  expect soup.pieces.size == 36 and soup.pieces.count(piece => piece.kind == :scallion) == 12
}
