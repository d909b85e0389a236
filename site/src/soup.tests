test "a fresh bowl has 900 units of oil in 48 drops" (seed: u16) {
  soup = Soup.served(seed)
  expect soup.slick.poured == 900 and soup.slick.drops.size == 48
}
