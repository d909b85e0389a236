import math { tau }
import random
import ../physics/patterns { golden_angle, sunflower }
import ../physics/plane { heading, origin, vec }
import ../rules/slick { Oil }
import ./fresh { fresh_bowl }
import ./trials { amounts, bowl_of, drag, nearly_full_bowl, oil_in_view, run }

test "a stroke through the middle halves a drop for good, at any speed" {
  oil = each(2, 30, 400, 2400)
  var soup = bowl_of([(oil, origin)])
  drag(edit soup, :knife, vec(-350.0, 0.0), vec(350.0, 0.0), ticks: each(1, 120))
  run(edit soup, 300)
  halves = amounts(soup)
  expect halves.size == 2 and halves.sum() == oil and halves[1] - halves[0] <= oil / 10
}

test "a stroke off the middle shares the oil out by area" {
  // A chord at half the radius cuts 19.6% off a circle, and one at 0.85 cuts off 3.4%.
  (oil, y, expected) = each((314, 50.0, 61), (1257, 170.0, 43))
  var soup = bowl_of([(oil, origin)])
  drag(edit soup, :knife, vec(-200.0, y), vec(200.0, y))
  run(edit soup, 60)
  expect soup.slick.drops.size == 2 and (soup.slick.drops[1].oil - expected).abs() <= 5
  expect soup.slick.drops[1].body.center.y > y
}

test "a drop narrows at the cut before it parts" {
  var soup = bowl_of([(314, origin)])
  drag(edit soup, :knife, vec(-200.0, 0.0), vec(200.0, 0.0), ticks: 1)
  run(edit soup, 12)
  expect soup.slick.drops.size == 1 and not soup.slick.drops[0].body.contains(vec(70.0, 0.0))
}

test "a second stroke that comes while the first is pinching makes quarters" {
  var soup = bowl_of([(each(400, 900), origin)])
  slant = each(0.0, 40.0, -80.0)
  drag(edit soup, :knife, vec(-280.0, slant), vec(280.0, 0.0), ticks: 2)
  drag(edit soup, :knife, vec(0.0, -280.0), vec(-slant, 280.0), ticks: each(4, 8, 16))
  run(edit soup, 60)
  expect soup.slick.drops.size == 4 and amounts(soup)[0] >= 25
}

test "a knife that misses or backs out cuts nothing, and a single unit can't be cut" {
  var soup = bowl_of([(314, origin), (1, vec(0.0, 200.0))])
  drag(edit soup, :knife, vec(-200.0, 200.0), vec(200.0, 200.0))
  soup.dip(0, :knife, vec(-150.0, 0.0))
  for x in [-110.0, -60.0, -150.0] {
    soup.aim(0, vec(x, 0.0))
    run(edit soup, 40)
  }

  expect amounts(soup) == [1, 314]
}

test "enough slicing turns a fresh bowl into hundreds of circles, which last" {
  set_time_limit(120s)
  var soup = fresh_bowl(3)
  for stroke in 0..140 {
    angle = F64(stroke) * golden_angle
    drag(
      edit soup,
      :knife,
      heading(angle) * 400.0,
      heading(angle + 1.4 + F64(stroke % 5) * 0.4) * 400.0,
      ticks: 12,
    )
  }

  run(edit soup, 300)
  expect soup.slick.drops.size >= 300
}

test "a drop that's carried across a still knife is cut" {
  var soup = bowl_of([(100, vec(200.0, 0.0))])
  soup.swirl()

  // A rehearsal finds a point on the drop's path.
  var rehearsal = copy soup
  run(edit rehearsal, 80)
  soup.dip(0, :knife, rehearsal.slick.drops[0].body.center)

  // Much later than this, the whirlpool would have pressed the halves together again.
  run(edit soup, 135)
  expect soup.slick.drops.size == 2
}

test "cutting and pouring stop at 500 drops" {
  var soup = bowl_of(sunflower(498, 17.0).map(at => (Oil(2), at)))
  drag(edit soup, :knife, vec(-400.0, 0.0), vec(400.0, 0.0))
  drag(edit soup, :oil, vec(0.0, -300.0), vec(0.0, 300.0))
  expect soup.slick.drops.size == 500
}

test "in a bowl of 500 drops, the knife leaves a lens whole" {
  var soup = nearly_full_bowl(900, 0)
  drag(edit soup, :knife, vec(-200.0, 0.0), vec(200.0, 0.0), ticks: 2)
  for _ in 0..40 {
    soup.tick()
    expect oil_in_view(soup) > 1350.0
  }
}

test "near the limit, two strokes make as many pieces as there's room for, and hide no oil" {
  set_time_limit(120s)
  room = each(0..5)
  var rng = random.new(each(0..3))
  oil = Oil(rng.between(100, 900))
  var soup = nearly_full_bowl(oil, room)
  way = heading(rng.float() * tau) * 200.0
  for stroke in [way, way.perpendicular()] {
    drag(edit soup, :knife, -stroke, stroke, ticks: rng.between(1, 3))
  }

  for _ in 0..70 {
    soup.tick()
    expect F64(soup.slick.poured) - oil_in_view(soup) < F64(oil) / 10.0
  }

  expect soup.slick.drops.size == min(503 - room, 500)
}
