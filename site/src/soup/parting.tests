import random { Rng }
import ../physics/plane { heading, origin, scatter, vec }
import ../rules/slick { Oil }
import ./fresh { fresh_bowl }
import ./soup { Soup }
import ./trials { amounts, bowl_of, drag, draw, push, run, run_whole, tick_whole }

fn whisk(edit soup: Soup, ticks: Int) {
  for y in [0.0, 60.0, -60.0] {
    drag(edit soup, :spoon, vec(-280.0, y), vec(280.0, y), ticks: ticks)
    drag(edit soup, :spoon, vec(y, 280.0), vec(y, -280.0), ticks: ticks)
  }
}

test "whisking with the spoon tears a great lens apart, but gentle stirring doesn't" {
  (ticks, is_torn) = each((30, true), (240, false))
  var soup = bowl_of([(900, origin)])
  whisk(edit soup, ticks)
  expect (soup.slick.drops.size > 1) == is_torn
  expect amounts(soup).sum() == 900
}

test "whisking still tears it after a chopstick, or while one is down" {
  var soup = bowl_of([(900, origin)])
  soup.dip(1, :chopstick, vec(0.0, -390.0))
  if each(true, false) { soup.lift(1) }
  run(edit soup, 10)
  whisk(edit soup, 30)
  expect soup.slick.drops.size > 1
}

test "the spoon's currents go on tearing a lens once it's lifted, until a chopstick comes down" {
  is_steadied = each(true, false)
  var soup = bowl_of([(900, origin)])
  drag(edit soup, :spoon, vec(-280.0, 0.0), vec(280.0, 0.0), ticks: 30)
  expect soup.hands.size == 0 and amounts(soup) == [900]
  if is_steadied { soup.dip(0, :chopstick, vec(0.0, -390.0)) }
  var most = 1
  for _ in 0..180 {
    soup.tick()
    most = max(most, soup.slick.drops.size)
  }

  expect (most == 1) == is_steadied
}

test "a sweep of the knife halves a great lens" {
  var soup = bowl_of([(900, origin)])
  drag(edit soup, :knife, vec(-300.0, 0.0), vec(300.0, 0.0))
  run(edit soup, 120)
  expect amounts(soup) == [450, 450]
}

test "a 20 that's dragged right through an 8 joins it whole" {
  var soup = bowl_of([(20, vec(-200.0, 0.0)), (8, origin)])
  push(edit soup, [(vec(-200.0, 0.0), vec(200.0, 0.0))], 60)
  expect amounts(soup) == [28]
}

test "two fingers that drive their circles into each other join them whole" {
  (left, right) = (vec(-300.0, 0.0), vec(300.0, 0.0))
  var soup = bowl_of([(120, left), (240, right)])
  push(edit soup, [(left, origin), (right, origin)], 60)
  expect amounts(soup) == [360]
}

test "dragging the largest circle across a fresh bowl parts nothing" {
  set_time_limit(120s)
  var soup = fresh_bowl(each(0..4))
  soup.nudge()
  largest = soup.slick.drops.first_where(drop => drop.oil == 190) else panic("none has 190")
  start = largest.body.center
  push(edit soup, [(start, start.normalize_or_zero() * -400.0)], each(30, 60, 120, 240))
  expect amounts(soup).sum() == 900
}

fn any_bowl(edit rng: Rng) -> Soup {
  match rng.below(4) {
    0 => fresh_bowl(rng.below(1000))
    1 => bowl_of([(rng.between(2, 2400), origin)])
    2 => bowl_of([(rng.between(1, 900), vec(-200.0, 0.0)), (rng.between(1, 900), vec(200.0, 0.0))])
    else =>
      bowl_of(List.filled_by(7, i => (Oil(rng.between(1, 120)), heading(F64(i) * 0.9) * 210.0)))
  }
}

// Up to ten chopsticks make strokes at any speed, some of them into the wall, and are then lifted.
fn herd_wildly(edit soup: Soup, edit rng: Rng) {
  fingers = rng.between(1, 10)
  for _ in 0..4 {
    lines = List.filled_by(fingers, _ => (scatter(edit rng, 400.0), scatter(edit rng, 480.0)))
    draw(edit soup, :chopstick, lines, rng.between(1, 90), tick_whole)
  }

  for finger in 0..fingers { soup.lift(finger) }
  run_whole(edit soup, 120)
}

test "no chopsticks part a circle, and nor do the currents that they leave" (seed: Int) {
  set_time_limit(240s)
  var rng = random.new(seed), soup = any_bowl(edit rng)
  herd_wildly(edit soup, edit rng)
}

test "nor do they once a knife, a spoon or a swirl has done its work" (seed: Int) {
  set_time_limit(240s)
  var rng = random.new(seed), soup = any_bowl(edit rng)
  (from, to) = (scatter(edit rng, 400.0), scatter(edit rng, 400.0))
  match rng.below(3) {
    0 => drag(edit soup, :knife, from, to)
    1 => drag(edit soup, :spoon, from, to)
    else => soup.swirl()
  }

  while soup.hands.size > 0 or soup.swirl_ticks_left > 0 or not soup.cuts.is_empty() { soup.tick() }
  herd_wildly(edit soup, edit rng)
}
