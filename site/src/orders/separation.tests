fn ticks_kept(take separation: Separation) -> Int {
  var ticks = 0
  while separation.is_kept() {
    separation.tick()
    ticks += 1
  }

  ticks
}

test "the longest time holds, and a drag leaves only what's firm" {
  var separation = Separation()
  expect ticks_kept(separation) == 0
  separation.keep_for(120)
  separation.keep_firmly_for(30)
  for _ in 0..10 { separation.tick() }
  expect ticks_kept(separation) == 110
  separation.yield_to_drag()
  expect ticks_kept(separation) == 20
}
