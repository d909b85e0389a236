// Tapping two circles to join them, as it's played on the page.
import test_tabs { css, role, wait }
import ./looking {
  drag_along, find_circle, find_large_circle, haloed, hold, open_page, pixel, point, score,
  shows_oil, start_order, tally, tap, tap_at, tap_together, units,
}
import ./physics/plane { origin, vec }

with test_tabs

test "in Company, two taps of a mouse, a finger or Space serve it in one move, in gold" {
  set_time_limit(240s)
  means = each("mouse", "finger", "keys")
  tab = open_page()
  start_order(tab, "Company")
  for (x, key, time, marks) in [
    (-210.0, "left", 950ms, [20].list()),
    (210.0, "right", 1900ms, [20, 30].list()),
  ] {
    if means == "mouse" {
      tap_at(tab, vec(x, 0.0))
    } else if means == "finger" {
      place = pixel(tab, vec(x, 0.0))
      tab.finger_down(css("canvas"), place.x, place.y)
      tab.finger_move(css("canvas"), place.x + 3.0, place.y)
      wait(100ms)
      tab.finger_up()
    } else {
      tab.focus(css("canvas"))
      hold(tab, key, time)
      hold(tab, "space", 100ms)
    }

    expect haloed(tab) == marks and score(tab) == "0 moves"
  }

  expect tab.count(role(:img, "The 20 is marked")) == 1
  wait(3s)
  expect units(tab) == [50] and haloed(tab).is_empty() and score(tab) == "Served in 1 move"
  tab.click("Orders")
  expect tab.name_of(css(".moves-stamp.gold")) == "Company served in 1 move, at par"
}

test "in Banquet, a tap near the 9 marks it, and the broth, a second tap or a long press clears it" {
  set_time_limit(240s)
  tab = open_page()
  start_order(tab, "Banquet")
  for (x, count) in [(-270.0, 0), (-250.0, 1), (0.0, 0), (-210.0, 1), (-210.0, 0), (-210.0, 1)] {
    tap_at(tab, vec(x, 0.0))
    expect haloed(tab) == List.filled(count, 9)
  }

  point(tab, find_circle(tab, 31))
  tab.pointer_down()
  wait(400ms)
  tab.pointer_up()
  expect haloed(tab).is_empty() and units(tab).size == 6 and score(tab) == "0 moves"
}

test "in Banquet, the 9 and the 31 join past the 46, and Take back undoes that" {
  set_time_limit(240s)
  tab = open_page()
  start_order(tab, "Banquet")
  drag_along(tab, find_circle(tab, 46), origin, 10, 150ms)
  wait(1s)
  tab.pointer_up()
  wait(3s)
  expect shows_oil(tab, origin) and haloed(tab).is_empty()
  tap(tab, 9)
  tap(tab, 31)
  wait(5s)
  expect units(tab) == [14, 22, 38, 40, 46] and score(tab) == "1 move"
  tap(tab, 14)
  tab.click("Take back")
  for time in [0s, 10s] {
    wait(time)
    expect units(tab) == [9, 14, 22, 31, 38, 46] and score(tab) == "0 moves"
    expect haloed(tab).is_empty()
  }
}

test "in Three friends, holding the 20 still doesn't join it to the 10, but a drag does" {
  set_time_limit(240s)
  tab = open_page()
  start_order(tab, "Three friends")
  tap_together(tab, 10, 20)
  tab.press("z")
  point(tab, find_circle(tab, 20))
  tab.pointer_down()
  wait(5s)
  tab.pointer_up()
  wait(10s)
  expect units(tab) == [10, 20, 30, 40, 50] and score(tab) == "0 moves"
  from = find_circle(tab, 20)
  way = (find_circle(tab, 10) - from).normalize_or_zero()
  drag_along(tab, from, from + way * 60.0, 10, 100ms)
  wait(2s)
  expect units(tab) == [30, 30, 40, 50] and score(tab) == "1 move"
}

test "choosing the knife lets a pair go, though choosing the chopstick again doesn't" {
  set_time_limit(240s)
  tab = open_page()
  start_order(tab, "Company")
  tap(tab, 20)
  tap(tab, 30)
  wait(100ms)
  tab.click("Chopstick")
  expect haloed(tab) == [20, 30]
  tab.click("Knife")
  expect haloed(tab).is_empty()
  wait(10s)
  expect units(tab) == [20, 30] and score(tab) == "0 moves"
}

test "so do Z, Start again, Swirl and leaving the order" {
  set_time_limit(240s)
  tab = open_page()
  start_order(tab, "Company")
  for control in ["z", "Start again", "Swirl", "Back to my bowl"] {
    tap(tab, 20)
    tap(tab, 30)
    expect haloed(tab) == [20, 30]
    if control == "z" { tab.press("z") } else { tab.click(control) }
    expect haloed(tab).is_empty()
    if control == "Swirl" { tab.click("Start again") }
  }
}

test "a tap in my own bowl marks nothing, and only an order's hint offers it" {
  set_time_limit(240s)
  tab = open_page()
  large = find_large_circle(tab)
  tap_at(tab, large)
  tap_at(tab, large.normalize_or_zero() * -300.0)
  expect tab.count(css(".halos li")) == 0
  wait(3s)
  expect tally(tab) == [48, 900, 190] and shows_oil(tab, large)
  expect not tab.has_text(css(".hint"), "Tap two circles")
  start_order(tab, "Company")
  expect tab.has_text(css(".hint"), "Tap two circles")
  tab.press("?")
  expect tab.has_text(css(".help"), "tap a circle to give it a halo")
}
