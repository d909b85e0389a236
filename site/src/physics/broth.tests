import ./plane { origin }

test "a swirl turns the broth clockwise, and then dies away" {
  var broth = Broth()
  for _ in 0..120 {
    broth.swirl(1.0)
    broth.tick()
  }

  expect 0.75 < broth.spin < 1.0
  expect distance(broth.velocity(vec(200.0, 0.0)), vec(0.0, 175.0)) < 15.0
  for _ in 0..900 { broth.tick() }
  expect broth.spin.abs() < 0.01
}

test "a stroke drags broth with it, which flows back on either side" {
  var broth = Broth()
  for _ in 0..15 {
    broth.stir(origin, vec(200.0, 0.0), 80.0, 0.3)
    broth.tick()
  }

  expect 100.0 < broth.velocity(origin).x < 200.0
  expect broth.velocity(vec(0.0, each(-100.0, 100.0))).x < -10.0
}
