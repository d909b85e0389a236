import math { tau }
import random { Rng }
import ../physics/measure { radius_of }
import ../physics/plane { distance, heading, scatter, vec }
import ../rules/slick { Oil }
import ./soup { Soup }
import ./trials { amounts, bowl_of, run_whole }

// Glides the first two drops that were poured, and stops early if any drop joins or parts.
fn glide_for(edit soup: Soup, ticks: Int) {
  count = soup.slick.drops.size
  for age in 0..ticks {
    if soup.slick.drops.size == count { soup.tick(guidance: Guidance.glide(Pair(0, 1), age)) }
  }
}

// The first two have to join within three seconds, and no others then or afterwards.
fn expect_clean_join(drops: [(Oil, Vec)]) {
  var soup = bowl_of(drops)
  wanted = (drops[2..].map(drop => Int(drop.0)) + [drops[0].0 + drops[1].0]).sorted()
  glide_for(edit soup, 180)
  expect amounts(soup) == wanted
  for _ in 0..ticks_to_settle { soup.tick(guidance: Guidance.keep_apart) }
  run_whole(edit soup, 90)
  expect amounts(soup) == wanted and soup.slick.moves == 1
}

fn at_wall(oil: Oil, way: Vec) -> (Oil, Vec) { (oil, way * (398.0 - 1.03 * radius_of(oil))) }

test "two drops of any size join from opposite sides of the bowl" {
  set_time_limit(120s)
  sizes: List<Oil> = [1, 9, 120, 420]
  expect_clean_join([at_wall(each(sizes), heading(1.0)), at_wall(each(sizes), -heading(1.0))])
}

test "they get past a drop that's exactly between them, or a whole row" {
  set_time_limit(120s)
  (ends, middle, count) = each((1, 838, 1), (300, 1, 1), (1, 1, 8), (120, 40, 5), (20, 50, 8))
  spacing = 2.0 * radius_of(middle) + 6.0
  row = List.filled_by(
    count,
    i => (Oil(middle), vec((F64(i) - F64(count - 1) / 2.0) * spacing, 0.0)),
  )
  expect_clean_join([at_wall(Oil(ends), vec(-1.0, 0.0)), at_wall(Oil(ends), vec(1.0, 0.0))] + row)
}

test "they get through a fence that runs from wall to wall" {
  fence = List.filled_by(7, i => (Oil(90), vec(0.0, 113.0 * F64(i - 3))))
  expect_clean_join([(Oil(120), vec(-300.0, 0.0)), (Oil(each(1, 90)), vec(300.0, 0.0))] + fence)
}

test "they get round a great lens that's backed against the wall" {
  expect_clean_join([
    at_wall(5, heading(-0.7)), at_wall(5, heading(0.7)), at_wall(800, heading(0.0)),
  ])
}

// Up to ten drops, with no more oil than an order can have. They lie anywhere, in a row, round the
// wall or in a huddle, and the first two are often far apart.
fn crowd(edit rng: Rng, pattern: Int) -> List<(Oil, Vec)> {
  var drops = List<(Oil, Vec)>(), left = 840
  sizes = [1, 2, 5, 9, 20, 50, 84, 120, 120, 300, 700]
  way = heading(rng.float() * tau)
  for i in 0..10 {
    oil = Oil(min(sizes[rng.below(sizes.size)], left - (9 - i)))
    room = 398.0 - 1.03 * radius_of(oil)
    places = List.filled_by(200, _ => match pattern {
      0 => scatter(edit rng, room)
      1 | 2 if i < 2 => way * (room * F64(2 * i - 1))
      1 => way * (room * (2.0 * rng.float() - 1.0))
      2 => scatter(edit rng, 170.0)
      3 => heading(rng.float() * tau) * room
      else => limited(way * 330.0 + scatter(edit rng, 230.0), room)
    })

    at = places.first_where(
      place => drops.all(
        ((other, there)) => distance(place, there) > radius_of(oil) + radius_of(other) + 6.0
      )
    ) else continue
    drops.push((oil, at))
    left -= oil
  }

  drops
}

test "in any crowd of up to ten, only those two join" {
  set_time_limit(240s)
  seed = each(0..60)
  var rng = random.new(seed)
  expect_clean_join(crowd(edit rng, seed % 5))
}

test "a small drop that lies in their waist isn't swallowed as they quiver" {
  expect_clean_join([
    (700, vec(-100.0, 0.0)), (132, vec(122.0, 0.0)), (1, vec(55.0, 45.0)),
    (each(1, 5), vec(56.0, -58.0)),
  ])
}

test "a drop that's out of their way stays just where it is" {
  var soup = bowl_of([(20, vec(-210.0, 0.0)), (30, vec(210.0, 0.0)), (40, vec(0.0, 120.0))])
  glide_for(edit soup, 180)
  expect amounts(soup) == [40, 50]
  expect soup.slick.drops.any(drop => distance(drop.body.center, vec(0.0, 120.0)) < 0.5)
}

test "a glide that's called off joins nothing, even in its very last tick" {
  set_time_limit(240s)
  (one, other) = each((20, 30), (1, 1), (5, 120), (420, 420))
  var soup = bowl_of([(Oil(one), vec(-210.0, 0.0)), (Oil(other), vec(210.0, 0.0))]), age = 0
  while soup.slick.drops.size == 2 {
    var let_go = copy soup
    soup.tick(guidance: Guidance.glide(Pair(0, 1), age))
    age += 1
    if age % 4 != 0 and soup.slick.drops.size == 2 { continue }
    for _ in 0..ticks_to_ease_apart { let_go.tick(guidance: Guidance.keep_apart) }
    run_whole(edit let_go, 60)
    expect let_go.slick.drops.size == 2 and let_go.presses.is_empty()
  }
}

test "they join in what's left of a swirl, which then tears nothing" {
  var soup = bowl_of([(each(1, 20, 400), vec(-210.0, 0.0)), (30, vec(210.0, 0.0))])
  soup.swirl()
  glide_for(edit soup, 100 + 180)
  expect soup.slick.drops.size == 1 and soup.slick.moves == 1 and not soup.may_tear
}

test "a glide waits for as long as anything could tear" {
  var soup = bowl_of([(20, vec(-210.0, 0.0)), (30, vec(210.0, 0.0))])
  soup.dip(0, :spoon, vec(0.0, 300.0))
  glide_for(edit soup, 60)
  expect distance(soup.slick.drops[0].body.center, vec(-210.0, 0.0)) < 0.5
  soup.lift(0)
  glide_for(edit soup, 180)
  expect amounts(soup) == [50]
}
