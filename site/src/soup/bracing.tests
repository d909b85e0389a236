import ../physics/measure { radius_of }
import ../physics/plane { Vec, heading, origin }
import ../rules/slick { Oil }
import ./soup { Soup }
import ./trials { amounts, bowl_of, draw, oil_in_view, tick_whole }

const sizes: List<Oil> = [8, 20, 50, 120, 300, 900]

// Opening two outlines to join them trims a little from each, and the wall takes a little more.
fn tick_in_view(edit soup: Soup) {
  total = F64(soup.slick.poured)
  tick_whole(edit soup)
  expect oil_in_view(soup).is_near(total, 3.0 + total / 10.0)
  expect soup.slick.drops.all(drop => drop.body.reach < 2.5 * radius_of(drop.oil))
}

fn push_in_view(edit soup: Soup, lines: [(Vec, Vec)], ticks: Int) {
  draw(edit soup, :chopstick, lines, ticks, tick_in_view)
  for _ in 0..90 { tick_in_view(edit soup) }
}

test "a circle that's rammed into the wall is neither drawn into a thread nor hidden" {
  set_time_limit(120s)
  (held, other, ticks) = (each(sizes), each(sizes), each(30, 60, 90))
  way = heading(F64(held + ticks))
  start = way * (radius_of(held) - 390.0)
  var soup = bowl_of([(held, start), (other, way * 130.0)])
  push_in_view(edit soup, [(start, way * 400.0)], ticks)
}

test "nor are two that fingers drive into each other, and they join" {
  set_time_limit(120s)
  (one, other, ticks) = (each(sizes), each(sizes), each(10, 30, 60))
  way = heading(F64(one + ticks))
  (near, far) = (way * (radius_of(one) - 390.0), way * (390.0 - radius_of(other)))
  var soup = bowl_of([(one, near), (other, far)])
  push_in_view(edit soup, [(near, origin), (far, origin)], ticks)
  expect amounts(soup) == [one + other]
}

test "two halves still quiver once the chopstick has joined them" {
  start = heading(0.0) * -100.0
  var soup = bowl_of([(120, start), (120, heading(0.0) * 40.0)])
  soup.dip(0, :chopstick, start)
  soup.aim(0, origin)
  for _ in 0..120 {
    if soup.slick.drops.size == 2 { soup.tick() }
  }

  // It starts out long, and overshoots to be tall.
  expect amounts(soup) == [240]
  soup.lift(0)
  var tallest = 0.0
  for _ in 0..90 {
    soup.tick()
    body = soup.slick.drops[0].body
    for node in body.nodes { tallest = max(tallest, (node.at.y - body.center.y).abs()) }
  }

  expect tallest > 1.1 * radius_of(240)
}
