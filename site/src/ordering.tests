// Orders, as they're played on the page.
import test_tabs { BrowserTab, becomes_true, css, wait }
import ./looking {
  cut, drag_along, find_circle, haloed, hold, lay_line, pixel, places_of, shares, numbers,
  open_page, point, press_together, score, shows_oil, start_order, tally, tap, tap_together, units,
}
import ./physics/plane { origin, vec }

with test_tabs

test "the menu lists every order with its circles and its par" {
  set_time_limit(240s)
  tab = open_page()
  tab.click("Orders")
  expect tab.texts(css("td:nth-child(-n + 4)")).chunks(4).map(row => row.join(" | ")) == [
    "Company | 20, 30 | 50 | 1",
    "Halves | 60 | 30, 30 | 1",
    "Three friends | 10, 20, 30, 40, 50 | 50, 50, 50 | 2",
    "Fair shares | 20, 70 | 45, 45 | 2",
    "One more guest | 40, 40, 40 | 30, 30, 30, 30 | 5",
    "Banquet | 9, 14, 22, 31, 38, 46 | 35, 56, 69 | 5",
    "Chef's choice | 4 to 7 circles | 2 to 4 | 3+",
  ]
}

test "Company turns off the tools that add, and a join earns its gold stamp but no special" {
  set_time_limit(240s)
  tab = open_page()
  tab.click("Oil")
  start_order(tab, "Company")
  for key in ["4", "5", "6"] { tab.press(key) }
  expect tab.texts(css(".tools [aria-pressed=true]")) == ["Chopstick"]
  expect tab.texts(css(".tools :disabled")) == ["Oil", "Scallion", "Sesame"]
  expect not tab.is_visible("House specials") and not tab.is_visible("Fresh bowl")
  expect units(tab) == [20, 30] and tally(tab) == [2, 50, 30]
  expect shows_oil(tab, find_circle(tab, 30)) and not shows_oil(tab, origin)
  expect score(tab) == "0 moves" and tab.is_visible("Par 1") and numbers(tab, ".wanted li") == [50]
  press_together(tab, 20, 30)
  expect score(tab) == "Served in 1 move" and tab.is_disabled("Take back")
  tab.click("Next: Halves")
  expect units(tab) == [60] and score(tab) == "0 moves"
  for _ in 0..2 {
    tab.click("Orders")
    expect tab.name_of(css(".moves-stamp.gold")) == "Company served in 1 move, at par"
    tab.reload()
    expect tab.is_visible("House specials") and tab.count(css(".stamp")) == 0
  }
}

test "an order keeps the chosen tool unless it's one that adds, and my bowl keeps the order's" {
  set_time_limit(240s)
  tab = open_page()
  for (chosen, kept) in [("Spoon", "Spoon"), ("Sesame", "Chopstick")] {
    tab.click(chosen)
    start_order(tab, "Halves")
    expect tab.texts(css(".tools [aria-pressed=true]")) == [kept]
    tab.click("Back to my bowl")
    expect tab.texts(css(".tools [aria-pressed=true]")) == [kept]
  }
}

test "in Fair shares, a join and a cut serve it at par, for a gold 2" {
  set_time_limit(240s)
  tab = open_page()
  start_order(tab, "Fair shares")
  tap_together(tab, 20, 70)
  cut(tab, 90, 45)
  expect score(tab) == "Served in 2 moves" and tab.is_visible("At par")
  expect tab.is_visible("Next: One more guest")
  tab.click("Orders")
  expect tab.name_of(css(".moves-stamp.gold")) == "Fair shares served in 2 moves, at par"
  expect numbers(tab, ".moves-stamp.gold") == [2]
}

test "dragging the 30 right through the 20 in a second serves Company in one move, in gold" {
  set_time_limit(240s)
  tab = open_page()
  start_order(tab, "Company")
  drag_along(tab, vec(210.0, 0.0), vec(-360.0, 0.0), 20, 50ms)
  wait(2s)
  tab.pointer_up()
  expect score(tab) == "Served in 1 move"
  tab.click("Orders")
  expect tab.name_of(css(".moves-stamp.gold")) == "Company served in 1 move, at par"
}

test "in Three friends, the card ticks off circles, and Z or its button takes back a join" {
  set_time_limit(240s)
  tab = open_page()
  start_order(tab, "Three friends")
  expect numbers(tab, ".wanted li") == [50, 50, 50] and numbers(tab, ".ticked") == [50]
  for uses_key in [true, false] {
    press_together(tab, 10, 20)
    expect score(tab) == "1 move" and units(tab) == [30, 30, 40, 50]
    if uses_key { tab.press("z") } else { tab.click("Take back") }
    wait(2s)
    expect score(tab) == "0 moves" and units(tab) == [10, 20, 30, 40, 50]
    expect tab.is_disabled("Take back")
  }

  // The keys still work, though the button that had the focus is now off.
  tab.press("2")
  expect tab.attribute("Knife", "aria-pressed") == "true"
  tab.click("Start again")
  expect not tab.is_visible("Undo")
  press_together(tab, 10, 40)
  expect numbers(tab, ".ticked") == [50, 50]
  press_together(tab, 20, 30)
  expect score(tab) == "Served in 2 moves"
}

test "in Three friends, Z calls off a wrong pair or cut, and keeps the good join" {
  set_time_limit(240s)
  tab = open_page()
  start_order(tab, "Three friends")
  tap_together(tab, 10, 40)
  if each(true, false) {
    tap(tab, 20)
    tap(tab, 50)
    wait(200ms)
    expect haloed(tab) == [20, 50]
  } else {
    middle = find_circle(tab, 30)
    lay_line(tab, middle - vec(50.0, 0.0), middle + vec(50.0, 0.0))
    expect shares(tab).sum() == 30
    tab.pointer_up()
    wait(100ms)
  }

  tab.press("z")
  expect haloed(tab).is_empty()
  wait(10s)
  expect units(tab) == [20, 30, 50, 50] and score(tab) == "1 move"
  tab.press("z")
  expect units(tab) == [10, 20, 30, 40, 50] and score(tab) == "0 moves"
}

test "in Halves, Take back is on during the first cut, and calls it off" {
  set_time_limit(240s)
  tab = open_page()
  start_order(tab, "Halves")
  lay_line(tab, vec(-100.0, -11.6), vec(100.0, -11.6))
  expect shares(tab) == [20, 40] and tab.is_disabled("Take back")
  tab.pointer_up()
  wait(100ms)
  tab.click("Take back")
  wait(10s)
  expect units(tab) == [60] and score(tab) == "0 moves" and tab.is_disabled("Take back")
  cut(tab, 60, 30)
  expect score(tab) == "Served in 1 move"
}

test "in One more guest, Z calls off both cuts of one line" {
  set_time_limit(240s)
  tab = open_page()
  start_order(tab, "One more guest")
  lay_line(tab, vec(105.0, -300.0), vec(105.0, 300.0))
  expect shares(tab) == [20, 20, 20, 20]
  tab.pointer_up()
  wait(100ms)
  tab.press("z")
  wait(5s)
  expect units(tab) == [40, 40, 40] and score(tab) == "0 moves" and tab.is_disabled("Take back")
}

test "Chef's choice is drawn anew each time, but not by Start again" {
  set_time_limit(240s)
  tab = open_page()
  start_order(tab, "Chef's choice")
  first = units(tab)
  expect first.size >= 4 and first.sum() == numbers(tab, ".wanted li").sum()
  tab.click("Start again")
  expect units(tab) == first
  start_order(tab, "Chef's choice")
  expect units(tab) != first
}

test "my own bowl comes back as it was, with its tools and without its Undo" {
  set_time_limit(240s)
  tab = open_page()
  tab.click("Fresh bowl")
  point(tab, origin)
  for tool in ["4", "5", "6"] {
    tab.press(tool)
    tab.pointer_down()
    wait(300ms)
    tab.pointer_up()
  }

  figures = tab.texts(css(".tally dd, .so-far"))
  expect tab.is_visible("Undo")
  start_order(tab, "Halves")
  wait(500ms)
  expect not tab.is_visible("Undo")
  start_order(tab, "Banquet")
  press_together(tab, 9, 14)
  tab.click("Start again")
  tab.click("Back to my bowl")
  expect tab.texts(css(".tally dd, .so-far")) == figures and tally(tab)[1] > 900
  expect units(tab).is_empty() and tab.count(css(".tools :disabled, .stamp")) == 0
  expect tab.is_visible("House specials") and tab.is_visible("Fresh bowl")
}

test "in Halves, the knife shows its shares, and cuts only when it's let go right through" {
  set_time_limit(240s)
  tab = open_page()
  start_order(tab, "Halves")
  lay_line(tab, vec(-100.0, -21.9), vec(100.0, -21.9))
  wait(5s)
  expect shares(tab) == [12, 48] and units(tab) == [60] and tab.count(css(".aim")) == 1
  places = places_of(tab, ".shares li")
  expect places[0].y < -44.0 and places[1].y > 44.0
  point(tab, vec(10.0, -21.9))
  wait(100ms)
  expect shares(tab).is_empty()
  tab.pointer_up()
  wait(1s)
  expect units(tab) == [60] and score(tab) == "0 moves" and tab.count(css(".aim")) == 0
  lay_line(tab, vec(-100.0, -21.9), vec(100.0, 21.9))
  expect shares(tab) == [30, 30]
  tab.pointer_up()
  wait(1s)
  expect units(tab) == [30, 30] and score(tab) == "Served in 1 move"
}

test "one line through two circles cuts each into the shares that it showed" {
  set_time_limit(240s)
  tab = open_page()
  start_order(tab, "One more guest")
  lay_line(tab, vec(120.0, -300.0), vec(135.0, 300.0))
  shown = shares(tab)
  tab.pointer_up()
  wait(1s)
  expect shown.size == 4 and units(tab) == (shown + [40]).sorted() and score(tab) == "2 moves"
  tab.click("Start again")
  expect units(tab) == [40, 40, 40] and score(tab) == "0 moves"
}

test "a finger's line cuts when it's lifted, but not when it's interrupted" {
  set_time_limit(240s)
  ending = each("lifted", "canceled", "hidden")
  tab = open_page()
  start_order(tab, "Halves")
  tab.press("2")
  (from, to) = (pixel(tab, vec(-100.0, 0.0)), pixel(tab, vec(100.0, 0.0)))
  tab.finger_down(css("canvas"), from.x, from.y)
  tab.finger_move(css("canvas"), to.x, to.y)
  wait(100ms)
  expect shares(tab).size == 2
  if ending == "hidden" {
    tab.hide()
    tab.show()
  }

  if ending == "canceled" { tab.cancel_touch() } else { tab.finger_up() }
  wait(1s)
  expect shares(tab).is_empty() and units(tab).size == if ending == "lifted" { 2 } else { 1 }
}

test "the arrows and Space aim a unit at a time, and cut nothing if the focus leaves" {
  set_time_limit(240s)
  keeps_focus = each(true, false)
  tab = open_page()
  start_order(tab, "Halves")
  tab.press("2")
  tab.focus(css("canvas"))
  hold(tab, "left", 500ms)
  tab.key_down("space")
  hold(tab, "right", 1600ms)
  var seen = [shares(tab)[0]].list()
  for _ in 0..8 {
    hold(tab, "up", 200ms)
    if seen.last() != shares(tab)[0] { seen.push(shares(tab)[0]) }
  }

  expect seen[..4] == [30, 29, 28, 27]
  shown = shares(tab)
  if not keeps_focus { tab.focus("Swirl") }
  tab.key_up("space")
  wait(1s)
  expect units(tab) == if keeps_focus { shown } else { [60] }
}

test "a stamp over par isn't gold, a better one replaces it, and the specials keep theirs" {
  set_time_limit(240s)
  tab = open_page()
  tab.store(:local, "card", `{"stamps":["hundred"]}`)
  for (detours, fewest) in [(1, 3), (0, 1), (1, 1)] {
    start_order(tab, "Halves")
    for _ in 0..detours {
      cut(tab, 60, 20)
      press_together(tab, 20, 40)
    }

    cut(tab, 60, 30)
    tab.click("Orders")
    expect numbers(tab, ".moves-stamp") == [fewest] and tab.count(css(".gold")) == Int(fewest == 1)
    tab.press("escape")
  }

  tab.reload()
  expect tab.name_of(css(".stamp")) == "A hundred suns is done"
}

test "stamps that were stored cut short count as none, and new ones are kept" {
  set_time_limit(240s)
  tab = open_page()
  for key in ["card", "orders"] { tab.store(:local, key, `{"cut`) }
  tab.reload()
  expect tally(tab) == [48, 900, 190] and tab.count(css(".stamp")) == 0
  tab.click("Orders")
  expect tab.count(css(".moves-stamp")) == 0 and tab.texts(css(".chefs-count")) == ["0 times"]
  tab.press("escape")
  start_order(tab, "Company")
  tap_together(tab, 20, 30)
  expect score(tab) == "Served in 1 move"
  tab.reload()
  tab.click("Orders")
  expect tab.name_of(css(".moves-stamp.gold")) == "Company served in 1 move, at par"
}

// Swirls the oil into one lens, and cuts the wanted circles off that. Take back stops the current.
fn serve_the_long_way(tab: BrowserTab) {
  while units(tab).size > 1 {
    tab.press("s")
    wait(1500ms)
  }

  var rest = units(tab)[0]
  lay_line(tab, vec(-420.0, 0.0), vec(420.0, 0.0))
  tab.pointer_up()
  expect becomes_true(1s, () => units(tab).size == 2)
  tab.press("z")
  wanted = numbers(tab, ".wanted li")
  for share in wanted[..wanted.size - 1] {
    cut(tab, rest, share)
    rest -= share
  }

  expect score(tab).starts_with("Served")
}

test "a Chef's choice counts once, however often it's started again and served" {
  set_time_limit(10m)
  tab = open_page()
  start_order(tab, "Chef's choice")
  first = units(tab)
  serve_the_long_way(tab)
  tab.double_click("Start again")
  serve_the_long_way(tab)
  tab.click("Next: Chef's choice")
  expect units(tab) != first
  serve_the_long_way(tab)
  tab.reload()
  tab.click("Orders")
  expect tab.texts(css(".chefs-count")) == ["2 times"] and tab.count(css(".moves-stamp")) == 0
}

test "the help explains orders, and lists just the keys that work in one" {
  set_time_limit(240s)
  tab = open_page()
  start_order(tab, "Halves")
  tab.press("?")
  expect tab.has_text(css(".help"), "par is the fewest") and tab.is_visible("Take back a move")
  expect tab.has_text(css(".help"), "it calls that off instead, and keeps every move")
  expect tab.has_text(css(".help .shortcuts"), "Spoon")
    and not tab.has_text(css(".help .shortcuts"), "Sesame")
}
