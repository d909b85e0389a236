import ../physics/plane { origin, vec }
import ./serving { serve }
import ./trials { amounts, bowl_of, drag, push, run }

test "whisking with the spoon tears a great lens apart, but gentle stirring doesn't" {
  (ticks, is_torn) = each((30, true), (240, false))
  var soup = bowl_of([(900, origin)])
  for y in [0.0, 60.0, -60.0] {
    drag(edit soup, :spoon, vec(-280.0, y), vec(280.0, y), ticks: ticks)
    drag(edit soup, :spoon, vec(y, 280.0), vec(y, -280.0), ticks: ticks)
  }

  expect (soup.slick.drops.size > 1) == is_torn
  expect amounts(soup).sum() == 900
}

test "a sweep of the knife halves a great lens" {
  var soup = bowl_of([(900, origin)])
  drag(edit soup, :knife, vec(-300.0, 0.0), vec(300.0, 0.0))
  run(edit soup, 120)
  expect amounts(soup) == [450, 450]
}

test "a 20 that's dragged right through an 8 joins it whole" {
  var soup = bowl_of([(20, vec(-200.0, 0.0)), (8, origin)])
  push(edit soup, [(vec(-200.0, 0.0), vec(200.0, 0.0))], 60)
  expect amounts(soup) == [28]
}

test "two fingers that drive their circles into each other join them whole" {
  (left, right) = (vec(-300.0, 0.0), vec(300.0, 0.0))
  var soup = bowl_of([(120, left), (240, right)])
  push(edit soup, [(left, origin), (right, origin)], 60)
  expect amounts(soup) == [360]
}

test "dragging the largest circle across a fresh bowl parts nothing" {
  set_time_limit(120s)
  var soup = serve(each(0..4))
  soup.nudge()
  largest = soup.slick.drops.first_where(drop => drop.oil == 190) else panic("none has 190")
  start = largest.body.center
  push(edit soup, [(start, start.normalize_or_zero() * -400.0)], each(30, 60, 120, 240))
  expect amounts(soup).sum() == 900
}
