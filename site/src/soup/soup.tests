import ../physics/plane { heading, vec }
import ../rules/slick { Oil }
import ./trials { bowl_of, run }

test "swirling carries a drop round clockwise, and draws it in" {
  var soup = bowl_of([(20, vec(300.0, 0.0))])
  soup.swirl()
  run(edit soup, 120)
  expect soup.slick.drops[0].body.center.y > 150.0
  soup.swirl()
  run(edit soup, 300)
  expect soup.slick.drops[0].body.center.length() < 200.0
}

test "stirring in circles with the spoon draws the oil to the middle, in either direction" {
  (spin, radius) = each((2.0, 280.0), (-3.0, 200.0), (4.0, 280.0))
  var soup = bowl_of(List.filled_by(6, i => (Oil(20), heading(F64(i)) * 280.0)))
  soup.dip(0, :spoon, vec(radius, 0.0))
  for tick in 0..480 {
    soup.aim(0, heading(spin * F64(tick) * tick_seconds) * radius)
    soup.tick()
  }

  expect soup.slick.drops.sum(drop => drop.body.center.length() * F64(drop.oil)) / 120.0 < 150.0
  expect soup.broth.velocity(vec(radius, 0.0)).y * spin > 0.0
}
