test "the menu has the six house orders, and then Chef's choice" {
  orders = Dish.all.map(dish => dish.order())
  expect orders.map(order => "{title_of(order.dish)} {order.starts} {order.wants} {order.par}") == [
    "Company [20, 30] [50] 1",
    "Halves [60] [30, 30] 1",
    "Three friends [10, 20, 30, 40, 50] [50, 50, 50] 2",
    "Fair shares [20, 70] [45, 45] 2",
    "One more guest [40, 40, 40] [30, 30, 30, 30] 5",
    "Banquet [9, 14, 22, 31, 38, 46] [35, 56, 69] 5",
  ]

  expect orders.map(order => order.next_dish()) == menu[1..]
  expect title_of(menu[6]) == "Chef's choice" and chefs_choice(1).next_dish() is none
}

test "each circle ticks off at most one of its size" {
  order = Dish.three_friends.order()
  expect order.ticked_off([10, 20, 30, 40, 50]) == [true, false, false]
  expect order.ticked_off([50, 20, 30, 50]) == [true, true, false]
  expect order.ticked_off([150]) == [false, false, false]
  expect Dish.banquet.order().ticked_off([56, 56, 13, 35]) == [true, true, false]
}

test "only exactly the wanted circles fill an order" {
  order = Dish.banquet.order()
  expect order.is_filled_by([69, 35, 56])
  expect not order.is_filled_by([35, 55, 70]) and not order.is_filled_by([35, 56, 68, 1])
}

test "a Chef's choice whose par is 2 is never drawn" {
  expect fit_for_the_chef([7, 11, 13, 17, 19, 23], [30, 30, 30])?.par == 3
  expect fit_for_the_chef([10, 20, 30, 40], [50, 50]) is none
}

test "nor is one whose par can be made by joining everything and cutting it up" {
  expect Order(none, [11, 23, 37, 49], [55, 65]).par == 4
  expect fit_for_the_chef([11, 23, 37, 49], [55, 65]) is none
  expect fit_for_the_chef([10, 20, 30, 40], [45, 55]) is none
  expect fit_for_the_chef([10, 20, 30, 40, 50], [45, 52, 53]) is none
  expect fit_for_the_chef([9, 14, 22, 31, 38, 46], [35, 56, 69])?.par == 5
}

test "Chef's choices keep to their limits, come in every shape but four into two, and don't repeat" {
  set_time_limit(120s)
  orders = List.filled_by(300, seed => chefs_choice(seed))
  for order in orders {
    expect 4 <= order.starts.size <= 7 and 2 <= order.wants.size <= 4
    expect (order.starts + order.wants).all(oil => 5 <= oil <= 120)
    expect order.starts.sum() == order.wants.sum() and order.par >= 3
    expect order.par < order.starts.size + order.wants.size - 2
  }

  shapes = Set.of(orders.map(order => (order.starts.size, order.wants.size)))
  expect shapes.size == 11 and not shapes.has((4, 2))
  expect Set.of(orders.map(order => order.starts)).size == 300
}
