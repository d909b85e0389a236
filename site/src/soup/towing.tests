import math { tau }
import random
import ../physics/measure { radius_of }
import ../physics/plane { heading, origin, scatter, vec }
import ../rules/slick { Oil }
import ./trials { amounts, bowl_of, drag, oil_in_view, push, run }

test "the chopstick catches a drop on its way, and leaves it where it's let go" {
  var soup = bowl_of([(each(1, 30, 300), vec(-100.0, 0.0))])
  drag(edit soup, :chopstick, vec(-250.0, 0.0), vec(100.0, 0.0), ticks: 90, linger: 40)
  expect soup.hands.size == 0 and soup.slick.drops[0].body.contains(vec(100.0, 0.0))
}

test "a drop that's pushed into another joins it, whichever is the larger" {
  (held, other) = each((40, 40), (3, 190), (190, 3), (3, 3), (18, 8), (900, 1))
  var soup = bowl_of([(held, vec(-210.0, 0.0)), (other, vec(0.0, 4.0))])
  drag(edit soup, :chopstick, vec(-210.0, 0.0), vec(120.0, 0.0), ticks: 150, linger: 30)
  expect amounts(soup) == [held + other]
  expect soup.slick.drops[0].body.contains(vec(120.0, 0.0))
}

test "a quick knock doesn't join them" {
  var soup = bowl_of([(40, vec(-100.0, 0.0)), (40, origin)])
  drag(edit soup, :chopstick, vec(-100.0, 0.0), vec(-50.0, 0.0), ticks: 10)
  run(edit soup, 200)
  expect amounts(soup) == [40, 40] and soup.slick.drops[1].body.center.x > 10.0
}

test "a firm push that's straight at a circle ends in a join, in open broth or at the wall" {
  set_time_limit(240s)
  sizes: List<Oil> = [1, 3, 8, 20, 50, 120, 300]
  (held, other, ticks) = (each(sizes), each(sizes), each(30, 60, 120))
  way = heading(F64(held + other + ticks))
  start = way * -(radius_of(held) + 150.0)
  var soup = bowl_of([(held, start), (other, way * 40.0)])
  push(edit soup, [(start, way * each(190.0, 400.0))], ticks)
  expect amounts(soup) == [held + other]
}

test "a circle that's only brushed in passing is left behind" {
  (held, other) = each((30, 20), (120, 8), (8, 120))
  beside = vec(0.0, 0.9 * (radius_of(held) + radius_of(other)))
  var soup = bowl_of([(held, vec(-250.0, 0.0)), (other, beside)])
  push(edit soup, [(vec(-250.0, 0.0), vec(280.0, 0.0))], each(40, 80, 160))
  expect soup.slick.drops.size == 2
}

test "so is one that the chopstick backs away from before they've joined" {
  var soup = bowl_of([(40, vec(-100.0, 0.0)), (40, origin)])
  soup.dip(0, :chopstick, vec(-100.0, 0.0))
  for tick in 1..=30 {
    soup.aim(0, vec(-100.0 + 3.0 * F64(tick), 0.0))
    soup.tick()
  }

  expect soup.presses.size == 1
  soup.aim(0, vec(-250.0, 0.0))
  run(edit soup, 200)
  expect amounts(soup) == [40, 40] and soup.slick.drops[1].body.center.x > 0.0
}

test "two chopsticks squeeze their drops into one, and both keep hold of it" {
  var soup = bowl_of([(30, vec(-100.0, 0.0)), (50, vec(100.0, 0.0))])
  soup.dip(1, :chopstick, vec(-100.0, 0.0))
  soup.dip(2, :chopstick, vec(100.0, 0.0))
  soup.aim(1, vec(-20.0, 0.0))
  soup.aim(2, vec(20.0, 0.0))
  run(edit soup, 90)
  expect amounts(soup) == [80]
  expect soup.hands.all((_, hand) => hand.hold?.drop == soup.slick.drops[0].id)
}

test "a drop that has been wrapped round the held one doesn't vanish when they join" {
  var soup = bowl_of([(450, vec(-110.0, 0.0)), (450, vec(150.0, 0.0))])
  soup.dip(0, :chopstick, vec(-110.0, 0.0))
  for tick in 0..60 {
    soup.aim(0, vec(-110.0 + 17.0 * F64(tick), 0.0))
    soup.tick()
    expect oil_in_view(soup) > 850.0
  }

  expect amounts(soup) == [900]
}

test "however two drops are pushed together, their join covers what they both did" (seed: Int) {
  var rng = random.new(seed)
  sizes: List<Oil> = [1, 3, 8, 18, 40, 110, 190, 450, 800]
  (held, other) = (sizes[rng.below(sizes.size)], sizes[rng.below(sizes.size)])
  way = heading(rng.float() * tau)
  start = way * -(radius_of(held) + 5.0)
  var soup = bowl_of([(held, start), (other, way * (radius_of(other) + 5.0))])
  end = way * 400.0 + scatter(edit rng, 80.0)
  stroke_ticks = F64(rng.between(5, 120))
  soup.dip(0, :chopstick, start)
  for tick in 0..120 {
    (count, seen) = (soup.slick.drops.size, oil_in_view(soup))
    soup.aim(0, start.mix(end, min(F64(tick) / stroke_ticks, 1.0)))
    soup.tick()

    // Opening two outlines trims a little from each.
    if soup.slick.drops.size < count {
      expect seen - oil_in_view(soup) < 2.0 + F64(min(held, other)) / 5.0 + seen / 100.0
    }
  }
}
