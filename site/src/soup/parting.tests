import ../physics/plane { origin, vec }
import ./trials { amounts, bowl_of, drag }

test "whisking with the spoon tears a great lens apart, but gentle stirring doesn't" {
  (ticks, is_torn) = each((30, true), (240, false))
  var soup = bowl_of([(900, origin)])
  for y in [0.0, 60.0, -60.0] {
    drag(edit soup, :spoon, vec(-280.0, y), vec(280.0, y), ticks: ticks)
    drag(edit soup, :spoon, vec(y, 280.0), vec(y, -280.0), ticks: ticks)
  }

  expect (soup.slick.drops.size > 1) == is_torn
  expect amounts(soup).sum() == 900
}
