import ../physics/measure { radius_of }
import ../physics/plane { distance, origin, vec }
import ../physics/surveying { gap_between }
import ./order { Dish, chefs_choice }
import ./playing {
  aim_for, circle_of, circles, cut, drag_and_hold, drag_through, join, lay_line, pass, shares_shown,
}

test "an order starts with round circles, well apart, which stay so for three minutes" {
  set_time_limit(240s)
  order = each(Dish.company.order(), Dish.banquet.order(), chefs_choice(2))
  var attempt = Attempt(order)
  for ticks in [0, 3 * 60 * 60] {
    pass(edit attempt, ticks)
    expect circles(attempt) == order.starts and attempt.soup.pieces.is_empty()
    expect attempt.moves() == 0 and attempt.served_in is none
    expect_well_apart(attempt.soup)
  }
}

test "even the largest circles start well apart" {
  expect_well_apart(still_bowl(in_a_ring(List.filled(each(1..8), 120))))
}

fn expect_well_apart(soup: Soup) {
  for i, drop in soup.slick.drops {
    expect drop.body.reach < 1.05 * radius_of(drop.oil) and drop.body.velocity.length() < 0.1
    for other in soup.slick.drops[..i] {
      expect gap_between(drop.body.nodes, other.body.nodes) > 50.0
    }
  }
}

test "Company is served in one move" {
  var attempt = Attempt(Dish.company.order())
  join(edit attempt, 20, 30)
  expect circles(attempt) == [50] and attempt.served_in == 1
}

test "it still is if the 30 is dragged right through the 20, in half a second to three" {
  set_time_limit(120s)
  var attempt = Attempt(Dish.company.order())
  drag_and_hold(edit attempt, vec(210.0, 0.0), vec(-360.0, 0.0), each(30..181))
  expect attempt.served_in == 1
}

test "dragging one circle through another is one move in Three friends and in Banquet" {
  (dish, held, other, left) = each(
    (Dish.three_friends, 40, 10, [20, 30, 50, 50].list()),
    (Dish.banquet, 38, 31, [9, 14, 22, 46, 69].list()),
  )
  var attempt = Attempt(dish.order())
  drag_through(edit attempt, circle_of(attempt, held), circle_of(attempt, other))
  expect circles(attempt) == left and attempt.moves() == 1
}

test "in a Chef's choice, a circle that's dragged through another joins it, and none parts" {
  set_time_limit(120s)
  seed = each(0..200)
  var attempt = Attempt(chefs_choice(seed))
  drops = copy attempt.soup.slick.drops
  held = drops[seed % drops.size]
  other = drops[(seed + 1 + seed / 7 % (drops.size - 1)) % drops.size]
  drag_through(edit attempt, held, other)
  expect attempt.soup.slick.find(held.id) is none or attempt.soup.slick.find(other.id) is none
  expect attempt.soup.slick.moves == drops.size - circles(attempt).size
}

test "in One more guest, one line makes two moves, and par takes five" {
  var attempt = Attempt(Dish.one_more_guest.order())
  lay_line(edit attempt, vec(120.0, -300.0), vec(135.0, 300.0))
  [one, other] = shares_shown(attempt) else panic("it should run through two")
  attempt.lift(0)
  pass(edit attempt, 120)
  expect circles(attempt) == [40, one.0, one.1, other.0, other.1].sorted() and attempt.moves() == 2
  attempt.start_again()
  expect circles(attempt) == [40, 40, 40] and attempt.moves() == 0
  for _ in 0..3 { cut(edit attempt, 40, 10) }
  join(edit attempt, 10, 10)
  expect attempt.ticked_off() == [true, true, true, false] and attempt.served_in is none
  join(edit attempt, 10, 20)
  expect attempt.served_in == 5
}

test "Banquet is served in seven by way of one great lens, and in five by groups" {
  set_time_limit(120s)
  var attempt = Attempt(Dish.banquet.order())
  for (held, other) in [(9, 14), (23, 22), (45, 31), (76, 38), (114, 46)] {
    join(edit attempt, held, other)
  }

  cut(edit attempt, 160, 35)
  cut(edit attempt, 125, 56)
  expect attempt.served_in == 7

  attempt.start_again()
  join(edit attempt, 31, 38)
  cut(edit attempt, 46, 12)
  for (held, other) in [(34, 22), (9, 14), (12, 23)] { join(edit attempt, held, other) }
  expect attempt.served_in == 5
}

test "the count and the card are final once an order is served, until it's started again" {
  var attempt = Attempt(Dish.three_friends.order())
  start = copy attempt.soup.slick.drops
  join(edit attempt, 10, 40)
  expect attempt.moves() == 1 and attempt.served_in is none
  join(edit attempt, 20, 30)
  join(edit attempt, 50, 50)
  expect circles(attempt) == [50, 100] and attempt.served_in == 2 and attempt.moves() == 2
  expect attempt.ticked_off() == [true, true, true]
  attempt.start_again()
  expect attempt.soup.slick.drops == start and attempt.moves() == 0 and attempt.served_in is none
}

test "the joins that a swirl makes are moves too" {
  var attempt = Attempt(Dish.banquet.order())
  for _ in 0..5 {
    attempt.swirl()
    pass(edit attempt, 120)
  }

  expect circles(attempt).size < 6 and attempt.moves() == 6 - circles(attempt).size
}

test "nothing can be added to an order's bowl" {
  var attempt = Attempt(Dish.halves.order())
  attempt.dip(0, each(Tool.oil, Tool.scallion, Tool.sesame), origin)
  pass(edit attempt, 30)
  expect circles(attempt) == [60] and attempt.soup.pieces.is_empty()
}

test "in Three friends, a join that's taken back stays undone" {
  var attempt = Attempt(Dish.three_friends.order())
  expect attempt.ticked_off() == [true, false, false] and not attempt.can_take_back()
  join(edit attempt, 10, 20)
  joined_at = circle_of(attempt, 30).body.center
  expect attempt.moves() == 1 and attempt.can_take_back()
  attempt.take_back()
  pass(edit attempt, 600)
  expect circles(attempt) == [10, 20, 30, 40, 50] and attempt.moves() == 0
  expect not attempt.can_take_back()
  expect distance(circle_of(attempt, 10).body.center, joined_at) < 100.0
  join(edit attempt, 10, 40)
  expect attempt.ticked_off() == [true, true, false]
  join(edit attempt, 20, 30)
  expect attempt.served_in == 2 and not attempt.can_take_back()
  attempt.take_back()
  expect circles(attempt) == [50, 50, 50] and attempt.moves() == 2
}

test "in Fair shares, so does a cut" {
  var attempt = Attempt(Dish.fair_shares.order())
  cut(edit attempt, 70, 30)
  expect circles(attempt) == [20, 30, 40]
  attempt.take_back()
  pass(edit attempt, 600)
  expect circles(attempt) == [20, 70] and attempt.moves() == 0
  cut(edit attempt, 70, 25)
  expect attempt.ticked_off() == [true, false]
  join(edit attempt, 25, 20)
  expect attempt.served_in == 2
}

test "moves from one tick go back together, and those made after a Take back count on from it" {
  var attempt = Attempt(Dish.one_more_guest.order())
  lay_line(edit attempt, vec(105.0, -300.0), vec(105.0, 300.0))
  attempt.lift(0)
  while attempt.moves() == 0 { attempt.tick() }
  expect attempt.moves() == 2
  for share in [7, 9] {
    cut(edit attempt, 40, share)
    expect attempt.moves() == 3
    attempt.take_back()
    expect circles(attempt) == [20, 20, 20, 20, 40] and attempt.moves() == 2
  }

  attempt.take_back()
  expect circles(attempt) == [40, 40, 40] and attempt.moves() == 0
}

test "Take back lifts the tools, drops the cuts under way and stops a swirl" {
  (cuts, left) = each((0, [9, 14, 22, 31, 38, 46].list()), (1, [9, 12, 14, 22, 31, 34, 38].list()))
  var attempt = Attempt(Dish.banquet.order())
  cut(edit attempt, 46, 12)
  aim_for(edit attempt, 38, 10)
  if cuts == 1 { attempt.lift(0) }
  lay_line(edit attempt, vec(-400.0, 0.0), origin)
  attempt.dip(1, :spoon, origin)
  attempt.swirl()
  attempt.tick()
  expect attempt.soup.cuts.size == cuts and shares_shown(attempt).size == 1
  attempt.take_back()
  attempt.aim(1, vec(200.0, 0.0))
  attempt.lift(0)
  pass(edit attempt, 120)
  expect circles(attempt) == left and attempt.soup.hands.size == 0
  expect attempt.soup.slick.drops.all(drop => drop.body.velocity.length() < 0.1)
}
