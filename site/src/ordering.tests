// Orders, as they're played on the page.
import test_tabs { css, wait }
import ./looking {
  find_circle, numbers, open_page, point, press_together, score, shows_oil, start_order, tally,
  units,
}
import ./physics/plane { origin }

with test_tabs

test "the menu lists every order with its circles and its par" {
  set_time_limit(240s)
  tab = open_page()
  tab.click("Orders")
  expect tab.texts(css("td:nth-child(-n + 4)")).chunks(4).map(row => row.join(" | ")) == [
    "Company | 20, 30 | 50 | 1",
    "Halves | 60 | 30, 30 | 1",
    "Three friends | 10, 20, 30, 40, 50 | 50, 50, 50 | 2",
    "Fair shares | 20, 70 | 45, 45 | 2",
    "One more guest | 40, 40, 40 | 30, 30, 30, 30 | 5",
    "Banquet | 9, 14, 22, 31, 38, 46 | 35, 56, 69 | 5",
    "Chef's choice | 4 to 7 circles | 2 to 4 | 3+",
  ]
}

test "Company turns off the tools that add, and is served once its two circles join" {
  set_time_limit(240s)
  tab = open_page()
  tab.click("Oil")
  start_order(tab, "Company")
  for key in ["4", "5", "6"] { tab.press(key) }
  expect tab.texts(css(".tools [aria-pressed=true]")) == ["Chopstick"]
  expect tab.texts(css(".tools :disabled")) == ["Oil", "Scallion", "Sesame"]
  expect not tab.is_visible("House specials") and not tab.is_visible("Fresh bowl")
  expect units(tab) == [20, 30] and tally(tab) == [2, 50, 30]
  expect shows_oil(tab, find_circle(tab, 30)) and not shows_oil(tab, origin)
  expect score(tab) == "0 moves" and tab.is_visible("Par 1") and numbers(tab, ".wanted li") == [50]
  press_together(tab, 20, 30)
  expect score(tab) == "Served in 1 move" and tab.is_disabled("Take back")
  tab.click("Next: Halves")
  expect units(tab) == [60] and score(tab) == "0 moves"
}

test "in Three friends, the card ticks off circles, and Z or its button takes back a join" {
  set_time_limit(240s)
  tab = open_page()
  start_order(tab, "Three friends")
  expect numbers(tab, ".wanted li") == [50, 50, 50] and numbers(tab, ".ticked") == [50]
  for uses_key in [true, false] {
    press_together(tab, 10, 20)
    expect score(tab) == "1 move" and units(tab) == [30, 30, 40, 50]
    if uses_key { tab.press("z") } else { tab.click("Take back") }
    wait(2s)
    expect score(tab) == "0 moves" and units(tab) == [10, 20, 30, 40, 50]
    expect tab.is_disabled("Take back")
  }

  tab.click("Start again")
  expect not tab.is_visible("Undo")
  press_together(tab, 10, 40)
  expect numbers(tab, ".ticked") == [50, 50]
  press_together(tab, 20, 30)
  expect score(tab) == "Served in 2 moves"
}

test "Chef's choice is drawn anew each time, but not by Start again" {
  set_time_limit(240s)
  tab = open_page()
  start_order(tab, "Chef's choice")
  first = units(tab)
  expect first.size >= 4 and first.sum() == numbers(tab, ".wanted li").sum()
  tab.click("Start again")
  expect units(tab) == first
  start_order(tab, "Chef's choice")
  expect units(tab) != first
}

test "my own bowl comes back as it was, with its tools and without its Undo" {
  set_time_limit(240s)
  tab = open_page()
  tab.click("Fresh bowl")
  point(tab, origin)
  for tool in ["4", "5", "6"] {
    tab.press(tool)
    tab.pointer_down()
    wait(300ms)
    tab.pointer_up()
  }

  figures = tab.texts(css(".tally dd, .so-far"))
  expect tab.is_visible("Undo")
  start_order(tab, "Halves")
  wait(500ms)
  expect not tab.is_visible("Undo")
  start_order(tab, "Banquet")
  press_together(tab, 9, 14)
  tab.click("Start again")
  tab.click("Back to my bowl")
  expect tab.texts(css(".tally dd, .so-far")) == figures and tally(tab)[1] > 900
  expect units(tab).is_empty() and tab.count(css(".tools :disabled, .stamp")) == 0
  expect tab.is_visible("House specials") and tab.is_visible("Fresh bowl")
}
