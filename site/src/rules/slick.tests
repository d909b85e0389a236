import ../physics/plane { origin }

fn any_body() -> Body { Body.round(origin, 10.0) }

fn slick_of(amounts: [Oil]) -> Slick {
  var slick = Slick()
  for oil in amounts { _ = slick.pour(oil, any_body()) }
  slick
}

fn amounts_in(slick: Slick) -> List<Int> { slick.drops.map(drop => Int(drop.oil)) }

test "only the drops that were pressed for long enough can join" {
  var slick = slick_of([5, 7, 11])
  for _ in 0..44 { slick.begin_tick([Pair(0, 2)]) }
  expect not slick.join(2, 0, any_body())
  slick.begin_tick([Pair(0, 2)])
  expect not slick.join(1, 0, any_body())
  expect slick.join(2, 0, any_body())
  expect amounts_in(slick) == [7, 16]
}

test "dividing a drop shares its oil out" {
  var slick = slick_of([9, 4])
  slick.divide(0, 2, any_body(), any_body())
  expect amounts_in(slick) == [7, 4, 2]
}

test "a new drop doesn't inherit the drained film of one that has been swallowed" {
  var slick = slick_of([5, 7])
  for _ in 0..45 { slick.begin_tick([Pair(0, 1)]) }
  expect slick.join(0, 1, any_body())
  is_cut_off = each(true, false)
  if is_cut_off {
    slick.divide(0, 7, any_body(), any_body())
  } else {
    expect slick.pour(7, any_body())
  }

  expect not slick.join(0, 1, any_body())
}

test "the bowl takes oil up to its capacity" {
  var slick = slick_of([2399])
  expect not slick.pour(2, any_body())
  expect slick.pour(1, any_body())
}

test "the bowl takes 500 drops, and then only has room for another after a join" {
  var slick = slick_of(List.filled(500, Oil(1)))
  expect slick.drops.size == 500 and not slick.pour(1, any_body())
  for _ in 0..45 { slick.begin_tick([Pair(0, 499)]) }
  expect slick.join(0, 499, any_body())
  expect slick.pour(1, any_body())
}
