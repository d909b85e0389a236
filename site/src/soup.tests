import ./physics/measure { radius_of }

test "a swirl carries a drop round clockwise, and draws it in" {
  var soup = Soup.clear(1)
  _ = soup.slick.pour(20, Body.round(plane.vec(300.0, 0.0), radius_of(20)))
  soup.swirl()
  for _ in 0..90 { soup.tick() }
  expect soup.slick.drops[0].body.center.y > 150.0
  for _ in 0..300 { soup.tick() }
  expect soup.slick.drops[0].body.center.length() < 200.0
}
