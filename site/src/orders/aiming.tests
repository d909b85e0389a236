import math { tau }
import random { Rng }
import ../physics/measure { radius_of }
import ../physics/plane { heading, origin, scatter, vec }
import ../rules/slick { Oil }
import ../soup/trials { amounts, bowl_of, drag, run }
import ./attempt { Attempt }
import ./order { Dish }
import ./playing { aim_for, circle_of, circles, cut, lay_line, pass, shares_shown }

fn halves() -> Attempt { Attempt(Dish.halves.order()) }

test "a line shows its shares by area, stirs nothing, and cuts only if it runs right through" {
  var attempt = halves(), untouched = halves()
  y = -radius_of(60) / 2.0
  lay_line(edit attempt, vec(-100.0, y), vec(100.0, y))
  expect shares_shown(attempt) == [(12, 48)]
  pass(edit attempt, 300)
  attempt.aim(0, vec(20.0, y))
  attempt.tick()
  expect shares_shown(attempt).is_empty()
  attempt.lift(0)
  pass(edit attempt, 60)
  pass(edit untouched, 362)
  expect attempt.soup.slick.drops == untouched.soup.slick.drops and attempt.moves() == 0
  cut(edit attempt, 60, 30)
  expect attempt.served_in == 1
}

test "a line that starts inside a circle, stops short of it or has no length shows nothing" {
  (from, to) = each((-20.0, 100.0), (-200.0, -60.0), (200.0, 60.0), (60.0, 200.0), (-60.0, -60.0))
  var attempt = halves()
  lay_line(edit attempt, vec(from, 0.0), vec(to, 0.0))
  expect shares_shown(attempt).is_empty()
}

test "the merest graze takes a unit, which can't be cut again" {
  (way, shares) = each((1.0, (1, 59)), (-1.0, (59, 1)))
  var attempt = halves()
  lay_line(edit attempt, vec(-100.0 * way, -43.0), vec(100.0 * way, -43.0))
  expect shares_shown(attempt) == [shares]
  attempt.lift(0)
  pass(edit attempt, 120)
  expect circles(attempt) == [1, 59]
  bead = circle_of(attempt, 1).body.center
  lay_line(edit attempt, bead - vec(9.0, 0.0), bead + vec(9.0, 0.0))
  expect shares_shown(attempt).is_empty()
}

test "each share ends up on the side where it was shown" {
  share = each(5, 29, 31, 55)
  var attempt = halves()
  cut(edit attempt, 60, share)
  expect circle_of(attempt, share).body.center.y < circle_of(attempt, 60 - share).body.center.y
}

test "a twitch as the knife is let go doesn't change the shares" {
  var attempt = halves()
  aim_for(edit attempt, 60, 30)
  attempt.aim(0, vec(100.0, 40.0))
  attempt.lift(0)
  pass(edit attempt, 60)
  expect circles(attempt) == [30, 30]
}

test "an interrupted stroke cuts nothing, even if its release is heard later" {
  var attempt = halves()
  aim_for(edit attempt, 60, 30)
  attempt.interrupt(0)
  attempt.lift(0)
  pass(edit attempt, 60)
  expect circles(attempt) == [60]
}

test "of two knives that aim at one circle, the first to let go cuts it" {
  var attempt = halves()
  lay_line(edit attempt, vec(0.0, -100.0), vec(0.0, 100.0), pointer: 1)
  aim_for(edit attempt, 60, 12)
  attempt.lift(0)
  if each(true, false) {
    attempt.tick()
    expect shares_shown(attempt, pointer: 1).is_empty()
  }

  attempt.lift(1)
  pass(edit attempt, 120)
  expect circles(attempt) == [12, 48]
}

fn held_stroke(soup: Soup, from: Vec, to: Vec) -> Stroke {
  var stroke = Stroke(from)
  stroke.aim = to
  stroke.follow(soup)
  stroke
}

test "a circle that joins another first isn't cut, whether it's the larger or the smaller" {
  var soup = bowl_of([(30, vec(-100.0, 0.0)), (50, vec(100.0, 0.0))])
  for (pointer, side) in [(1, -1.0), (2, 1.0)] {
    soup.dip(pointer, :chopstick, vec(100.0 * side, 0.0))
    soup.aim(pointer, vec(20.0 * side, 0.0))
  }

  while not soup.presses.any(press => soup.slick.films.loss(press.pair) == 43) { soup.tick() }
  middle = soup.slick.drops[each(0, 1)].body.center
  held_stroke(soup, middle - vec(0.0, 100.0), middle + vec(0.0, 100.0)).let_go(edit soup)
  expect soup.cuts.size == 1
  run(edit soup, 2)
  expect amounts(soup) == [80] and soup.cuts.is_empty()
  run(edit soup, 60)
  expect amounts(soup) == [80] and soup.slick.moves == 1
}

test "a cut whose circle has slipped off its line is still made" {
  var soup = bowl_of([(60, origin)])
  stroke = held_stroke(soup, vec(-100.0, -22.0), vec(100.0, -22.0))
  soup.slick = bowl_of([(60, vec(0.0, 100.0))]).slick
  stroke.let_go(edit soup)
  run(edit soup, 60)
  expect amounts(soup) == [12, 48]
}

// A circle of any size that an order can have. It may be at the wall, swirled or whisked.
fn unsettled_bowl(edit rng: Rng) -> Soup {
  oil = Oil(rng.between(2, [12, 160, 480][rng.below(3)]))
  at = heading(rng.float() * tau) * (398.0 - radius_of(oil)) * min(1.5 * rng.float(), 1.0)
  var soup = bowl_of([(oil, at)])
  if rng.chance(0.3) { soup.swirl() }
  run(edit soup, rng.between(1, 40))
  if rng.chance(0.3) {
    drag(edit soup, :spoon, at + scatter(edit rng, 150.0), at + scatter(edit rng, 150.0), ticks: 15)
  }

  soup
}

test "any line through any circle cuts it into just the shares shown, within a second" {
  set_time_limit(240s)
  var rng = random.new(each(0..200))
  var soup = unsettled_bowl(edit rng)
  body = soup.slick.drops[0].body
  way = heading(rng.float() * tau)
  middle =
    body.nodes[rng.below(body.nodes.size)].at.mix(body.center, max(rng.float().powi(2), 0.01))
  stroke = held_stroke(soup, middle - way * 800.0, middle + way * 800.0)
  var expected = amounts(soup)
  expect not stroke.sightings.is_empty()
  for sighting in stroke.sightings {
    expected.remove(expected.find(sighting.drop.oil) else panic("it's not in the bowl"))
    expected.extend([sighting.shares.0, sighting.shares.1])
  }

  stroke.let_go(edit soup)
  for _ in 0..60 {
    if not soup.cuts.is_empty() { soup.tick() }
  }

  expect amounts(soup) == expected.sorted()
}
